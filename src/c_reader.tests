// Reads the little C that a header uses, so that tests can run one without a compiler. It shares
// nothing with the generator, and panics at anything that it doesn't know or that C would refuse.

// In the order in which C widens them. An int is taken to have 32 bits.
pub table CType | low: Int               | high: Int {
  uint16_t      | 0                      | 0xFFFF
  int32_t       | -0x8000_0000           | 0x7FFF_FFFF
  uint32_t      | 0                      | 0xFFFF_FFFF
  int64_t       | -0x7FFF_FFFF_FFFF_FFFF | 0x7FFF_FFFF_FFFF_FFFF
}

pub data Value { kind: CType, number: Int }

pub table Operator | symbol: Str | precedence: Int {
  both             | "&&"        | 1
  bit_or           | "|"         | 2
  bit_xor          | "^"         | 3
  bit_and          | "&"         | 4
  equal            | "=="        | 5
  unequal          | "!="        | 5
  less             | "<"         | 6
  at_most          | "<="        | 6
  greater          | ">"         | 6
  at_least         | ">="        | 6
  left             | "<<"        | 7
  right            | ">>"        | 7
  plus             | "+"         | 8
  minus            | "-"         | 8
}

pub type Expression =
  | constant(Value)
  | variable(Text)  // A member, such as out.op, counts as a variable.
  | cast(CType, Expression)
  | binary(Operator, Expression, Expression)
  | call(Text, List<Expression>)

pub type Statement =
  | declare(Variable, Expression)
  | assign(Text, Expression)
  | switch(Expression, Labels, List<Statement>)
  | when(Expression, List<Statement>)
  | leave_switch
  | return_value(Expression)
  | return_out

// Where each case starts among the switch's statements. The default's key is none.
pub type Labels = Map<Int?, Size>

pub data Variable { kind: CType, name: Text }
pub data Function { returns: CType?, parameters: List<Variable>, body: List<Statement> }

pub data Header {
  constants: Map<Text, Int> = Map(),
  members: List<Variable> = [],
  names: List<Text> = [],
  functions: Map<Text, Function> = Map(),
}

type Reader { tokens: List<Text>, prefix: Text, at: Size = 0, header: Header = Header {} }

pub fn read_header(text: Str, prefix: Str) -> Header {
  var reader = Reader { tokens: tokens_of(text), prefix }
  guard = "{prefix.upper_ascii()}_DECODER_H"
  reader.pass("#ifndef {guard} #define {guard}")
  hash = reader.next()
  reader.pass("#include <stdint.h>")
  reader.read_enum()
  reader.read_struct()
  reader.read_names()
  while reader.accept("static inline") { reader.read_function() }
  reader.pass("#elif {guard} + 0 != {hash} #error")
  if not reader.next().starts_with("\"") { panic("expected a message") }
  reader.pass("#endif")
  if reader.at < reader.tokens.size { panic("there's more after #endif") }
  reader.header
}

const word_bytes = ascii_set_where(c => c.is_letter() or c.is_digit() or c is '_' | '.' | '#')

fn tokens_of(text: Str) -> List<Text> {
  var tokens = List<Text>(), rest = text.trim()
  while not rest.is_empty() {
    size = if rest.starts_with("/*") {
      rest.cut_text("*/").0.size + 2
    } else if rest.starts_with("\"") {
      rest[1..].cut('"').0.size + 2
    } else if Operator.all.any(each => each.symbol.size == 2 and rest.starts_with(each.symbol)) {
      2
    } else {
      max(rest.skip(0, word_bytes), 1)
    }

    if not rest.starts_with("/*") { tokens.push(rest[..size]) }
    rest = rest[size..].trim_start()
  }

  tokens
}

fn Reader.next(edit self) -> Text {
  @at += 1
  @tokens[@at - 1]
}

fn Reader.accept(edit self, text: Str) -> Bool {
  wanted = tokens_of(text)
  if @tokens[@at..].first_items(wanted.size) != wanted { return false }
  @at += wanted.size
  true
}

fn Reader.pass(edit self, text: Str) {
  if not @accept(text) {
    panic("expected {text}, but found {@tokens[@at..].first_items(8)}")
  }
}

fn Reader.read_name(edit self) -> Text {
  name = @next()
  if not name[0].is_letter() or name.has('.') { panic("{name} isn't a name") }
  name
}

fn Reader.accept_type(edit self) -> CType? {
  if @accept("int") or @accept("enum {@prefix}_op") { return :int32_t }
  kind = try CType.from_name(@tokens[@at])
  @at += 1
  kind
}

fn Reader.read_variable(edit self) -> Variable {
  kind = @accept_type() else panic("expected a type")
  Variable { kind, name: @read_name() }
}

fn Reader.read_enum(edit self) {
  @pass("enum {@prefix}_op \{")
  while not @accept("};") {
    name = @read_name()
    if @header.constants.has(name) { panic("{name} is declared twice") }
    @header.constants[name] = @header.constants.size
    @pass(",")
  }
}

fn Reader.read_struct(edit self) {
  @pass("struct {@prefix}_instruction \{")
  while not @accept("};") {
    member = @read_variable()
    if @header.members.any(each => each.name == member.name) { panic("a member is declared twice") }
    @header.members.push(member)
    @pass(";")
  }
}

fn Reader.read_names(edit self) {
  @pass("static inline const char *{@prefix}_name(enum {@prefix}_op op) \{")
  @pass("static const char *const names[] = \{")
  while not @accept("};") {
    [_, name, _] = @next().split('"').map(part => Text(part)) else panic("expected a string")
    @header.names.push(name)
    @pass(",")
  }

  @pass("return names[op]; }")
}

fn Reader.read_function(edit self) {
  returns = @accept_type()
  if returns is none { @pass("struct {@prefix}_instruction") }
  name = @read_name()
  @pass("(")
  var parameters = List<Variable>(), body = List<Statement>()
  while parameters.is_empty() or @accept(",") { parameters.push(@read_variable()) }
  @pass(") \{")
  while not @accept("}") { body.append(@read_statement()) }
  @header.functions[name] = Function { returns, parameters, body }
}

fn Reader.read_statement(edit self) -> List<Statement> {
  if @accept("(void)word;") { return [] }
  if @accept("break;") { return [:leave_switch] }
  if @accept("return out;") { return [:return_out] }
  if @accept("return") { return [:return_value(@read_until(";"))] }
  if @accept("if (") { return [:when(@read_until(")"), @read_statement())] }
  if @accept("switch (") { return [@read_switch()] }
  if @accept("struct {@prefix}_instruction out = \{") { return @read_members() }

  kind = @accept_type()
  name = @next()
  @pass("=")
  value = @read_until(";")
  if kind is some(declared) {
    [:declare(Variable { kind: declared, name }, value)]
  } else {
    [:assign(name, value)]
  }
}

fn Reader.read_members(edit self) -> List<Statement> {
  values = @read_list("};")
  if values.size != @header.members.size { panic("each member needs one value") }
  List.filled_by(values.size, at => {
    member = @header.members[at]
    Statement.declare(Variable { ..member, name: "out.{member.name}" }, values[at])
  })
}

fn Reader.read_switch(edit self) -> Statement {
  subject = @read_until(") \{")
  var labels: Labels = Map(), body = List<Statement>()
  while not @accept("}") {
    if @tokens[@at] == "case" or @tokens[@at] == "default" {
      key = @read_label()
      if labels.has(key) { panic("a switch has the same case twice") }
      labels[key] = body.size
    } else {
      body.append(@read_statement())
    }
  }

  :switch(subject, labels, body)
}

fn Reader.read_label(edit self) -> Int? {
  if @accept("default:") { return none }
  @pass("case")
  :constant(key) = @read_until(":") else panic("a case needs a constant")
  key.number
}

fn Reader.read_list(edit self, end: Str) -> List<Expression> {
  var items: List<Expression> = [@read_expression(1)]
  while @accept(",") { items.push(@read_expression(1)) }
  @pass(end)
  items
}

fn Reader.read_until(edit self, end: Str) -> Expression {
  expression = @read_expression(1)
  @pass(end)
  expression
}

// Stops at an operator that binds less tightly than `precedence`.
fn Reader.read_expression(edit self, precedence: Int) -> Expression {
  var left = @read_operand()
  loop {
    operator = Operator.all.first_where(each => each.symbol == @tokens[@at]) else return left
    if operator.precedence < precedence { return left }
    @at += 1
    left = :binary(operator, left, @read_expression(operator.precedence + 1))
  }
}

fn Reader.read_operand(edit self) -> Expression {
  if @accept("-") {
    return :binary(:minus, :constant(literal("0")), @read_operand())
  }

  if @accept("(") {
    kind = @accept_type() else return @read_until(")")
    @pass(")")
    return :cast(kind, @read_operand())
  }

  token = @next()
  if token[0].is_digit() { return :constant(literal(token)) }
  if @header.constants.get(token) is some(number) {
    return :constant(Value { kind: :int32_t, number })
  }

  if not @accept("(") { return :variable(token) }
  if not @header.functions.has(token) { panic("{token} is called before it's declared") }
  :call(token, @read_list(")"))
}

// A number has the first type that it fits. Only one that's in hex can be unsigned.
fn literal(token: Str) -> Value {
  radix = if token.starts_with("0x") { 16 } else if token.starts_with("0") { 8 } else { 10 }
  number = token.trim_prefix("0x").parse_digits(radix) else panic("{token} isn't a number")
  kind: CType = if number <= CType.int32_t.high {
    :int32_t
  } else if radix != 10 and number <= CType.uint32_t.high {
    :uint32_t
  } else {
    :int64_t
  }

  Value { kind, number }
}
