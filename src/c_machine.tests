// Runs a header that has been read, with C's types. It panics wherever C leaves the result
// undefined or up to the compiler.
import ./c_reader { CType, Expression, Header, Operator, Statement, Value, read_header }

type Variables = Map<Text, Value>
type Ending = fell_through | left_switch | returned(Value) | returned_out

// The instruction's name, and the value of each member but `op`.
pub data Decoded { name: Text, fields: List<(Text, Int)> }

pub fn decode(header: Header, prefix: Str, word: u16) -> Decoded {
  var variables = Variables()
  ending =
    call(header, "{prefix}_decode", [Value { kind: :uint16_t, number: word }], edit variables)
  if ending is not :returned_out { panic("it didn't return the instruction") }
  Decoded {
    name: header.names[variables["out.op"].number],
    fields: header.members[1..].map(each => (each.name, variables["out.{each.name}"].number)),
  }
}

fn call(header: Header, name: Str, arguments: [Value], edit variables: Variables) -> Ending {
  function = header.functions[name]
  if arguments.size != function.parameters.size { panic("{name} has the wrong arguments") }
  for at, each in function.parameters { variables[each.name] = convert(arguments[at], each.kind) }
  ending = run(header, function.body, edit variables)
  if ending is :returned(value) {
    :returned(convert(value, function.returns else panic("it returns a struct")))
  } else {
    ending
  }
}

fn run(header: Header, statements: [Statement], edit variables: Variables) -> Ending {
  for statement in statements {
    match statement {
      :declare(variable, value) =>
        variables[variable.name] = convert(evaluate(header, value, variables), variable.kind)
      :assign(name, value) =>
        variables[name] = convert(evaluate(header, value, variables), variables[name].kind)
      :switch(subject, labels, body) => {
        key = evaluate(header, subject, variables).number
        start = labels.get(key) else labels.get(none) else body.size
        ending = run(header, body[start..], edit variables)
        if ending is :returned(_) | :returned_out { return ending }
      }
      :when(condition, body) => if evaluate(header, condition, variables).number != 0 {
        ending = run(header, body, edit variables)
        if ending is not :fell_through { return ending }
      }
      :leave_switch => return :left_switch
      :return_value(value) => return :returned(evaluate(header, value, variables))
      :return_out => return :returned_out
    }
  }

  :fell_through
}

fn evaluate(header: Header, expression: Expression, variables: Variables) -> Value {
  match expression {
    :constant(value) => value
    :variable(name) => variables[name]
    :cast(kind, inner) => convert(evaluate(header, inner, variables), kind)
    :binary(operator, left, right) =>
      apply(operator, evaluate(header, left, variables), evaluate(header, right, variables))
    :call(name, arguments) => {
      var locals = Variables()
      values = arguments.map(each => evaluate(header, each, variables))
      :returned(value) =
        call(header, name, values, edit locals) else panic("{name} returned nothing")
      value
    }
  }
}

fn apply(operator: Operator, left: Value, right: Value) -> Value {
  is_shift = operator is :left | :right
  kind = CType.all[
    max(Int(CType.int32_t), max(Int(left.kind), if is_shift { 0 } else { Int(right.kind) }))
  ]
  a = convert(left, kind).number
  b = if is_shift { right.number } else { convert(right, kind).number }
  if is_shift and (a < 0 or b < 0 or b >= 32) { panic("C doesn't define this shift") }
  number = match operator {
    :bit_or => a | b
    :bit_xor => a ^ b
    :bit_and => a & b
    :left => a << b
    :right => a >> b
    :plus => a + b
    :minus => a - b
    :both => return truth(a != 0 and b != 0)
    :equal => return truth(a == b)
    :unequal => return truth(a != b)
    :less => return truth(a < b)
    :at_most => return truth(a <= b)
    :greater => return truth(a > b)
    :at_least => return truth(a >= b)
  }

  convert(Value { kind: :int64_t, number }, kind)
}

fn truth(is_true: Bool) -> Value { Value { kind: :int32_t, number: Int(is_true) } }

// An unsigned type wraps, but a number has to fit a signed one.
fn convert(value: Value, kind: CType) -> Value {
  if kind.low == 0 { return Value { kind, number: value.number & kind.high } }
  if value.number < kind.low or value.number > kind.high {
    panic("a number doesn't fit {kind.name}")
  }

  Value { kind, number: value.number }
}

// Decodes 0x8001 with a handwritten header, whose decode function has these statements.
fn x_after(statements: Str) -> Int {
  text = """
    #ifndef T_DECODER_H
    #define T_DECODER_H 1
    #include <stdint.h>
    enum t_op \{ NONE, };
    struct t_instruction \{ enum t_op op; int64_t x; };
    static inline const char *t_name(enum t_op op) \{
      static const char *const names[] = \{ "none", };
      return names[op];
    }
    static inline struct t_instruction t_decode(uint16_t word) \{
      struct t_instruction out = \{NONE, 0};
      {statements}
      return out;
    }
    #elif T_DECODER_H + 0 != 1
    #error "another"
    #endif
    """
  decode(read_header(text, "t"), "t", 0x8001).fields[0].1
}

// These answers are a C compiler's.
test x_after {
  "out.x = word >> 12 & 0xC | 1 ^ 3;"       => 10
  "out.x = 1 << 3 - 1;"                     => 4
  "out.x = 010 - 2 - 1;"                    => 5
  "out.x = word & 1 + 2;"                   => 1
  "out.x = (uint32_t)word - 0x8003 + 1;"    => 0xFFFF_FFFF
  "out.x = (int64_t)0x7FFFFFFF + 1;"        => 0x8000_0000
  "out.x = 0 - word;"                       => -0x8001
  "out.x = 0 - (uint32_t)word;"             => 0xFFFF_7FFF
  "out.x = 0 - 0x80000000;"                 => 0x8000_0000
  "out.x = (uint32_t)word << 31;"           => 0x8000_0000
  "out.x = word & 2 == 0;"                  => 0
  "out.x = (uint32_t)word > -1;"            => 0
  "if (word > -1 && word != 0) out.x = -2;" => -2
  "if (word >= 1 && word <= 1) out.x = 1;"  => 0
  "switch (word & 3) \{ case 1: out.x = 1; case 2: out.x = 2; break; default: out.x = 3; }" => 2
  "switch (word) \{ case 1: out.x = 1; break; default: out.x = 3; /* out.x = 4; */ }" => 3
}
