// An instruction as its author described it.
import ./encoding { Encoding }
import ./field { Field }

pub data Pattern { name: Text, line: Int, encoding: Encoding, fields: List<Field> = [] }

// Something that's wrong with a line of the pattern file.
pub data Mistake { line: Int, message: Text }

// A pattern file that can't be used, with its mistakes in the order of their lines.
pub data Rejected { mistakes: List<Mistake> }

// The name as it appears in a constant. Two patterns may not have the same one.
pub fn Pattern.constant_name(self) -> Text { @name.upper_ascii().replace(".", "_") }
