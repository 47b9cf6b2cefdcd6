// Splits a program's source into tokens, for the parser to step through.
import scan { ParseError, Scanner }

// A `separator` is a semicolon, or a line break that's outside ( ) and [ ].
pub type Kind = word | number | symbol | separator | end

pub data Token { kind: Kind, text: Text, offset: Size, line: Int }

// The last token is always an `end`, and `position` never passes it.
pub type Tokens { source: Str, tokens: List<Token>, pub readonly position: Size = 0 }

const blanks = ascii_set(" \t")
const word_bytes = ascii_set_where(c => c is 'a'..='z' | 'A'..='Z' | '0'..='9' | '_')
const pairs: List<Text> = ["<=", ">=", "==", "!=", "+=", "-=", "*=", "/=", ".."]
const singles = ascii_set("+-*/<>=()[]\{},")

pub fn Tokens.new(source: Str) -> Tokens {
  var scanner = scan.new(source), tokens = List<Token>(), line = 1, open_brackets = 0
  _ = scanner.eat("\u{feff}")
  loop {
    scanner.skip_while(blanks)
    if scanner.eat("#") { _ = scanner.eat_until('\n') }

    offset = scanner.offset()
    kind = eat_token(edit scanner)
    text = source[offset..scanner.offset()]
    if text is "(" | "[" { open_brackets += 1 }
    if text is ")" | "]" { open_brackets -= 1 }
    if text != "\n" or open_brackets <= 0 { tokens.push(Token { kind, text, offset, line }) }
    if text == "\n" { line += 1 }
    if kind == :end { return Tokens { source, tokens } }
  }
}

fn eat_token(edit scanner: Scanner) -> Kind {
  first = scanner.peek_byte() else return :end
  if scanner.eat("\n") or scanner.eat(";") { return :separator }
  if first.is_digit() {
    eat_number(edit scanner)
    return :number
  }

  if not scanner.eat_while(word_bytes).is_empty() { return :word }
  for pair in pairs {
    if scanner.eat(pair) { return :symbol }
  }

  if not singles.has(first) {
    fail scanner.error("this character isn't part of the language")
  }

  _ = scanner.next()
  :symbol
}

// This takes in any letters that follow, so that 2x is refused as a whole. It leaves the dots of
// 0..9.
fn eat_number(edit scanner: Scanner) {
  var last_part = scanner.eat_while(word_bytes)
  if not scanner.rest.starts_with("..") and scanner.eat(".") {
    last_part = scanner.eat_while(word_bytes)
  }

  has_exponent = last_part.ends_with("e") or last_part.ends_with("E")
  if has_exponent and (scanner.eat("-") or scanner.eat("+")) { scanner.skip_while(word_bytes) }
}

pub fn Tokens.peek(self, ahead: Size = 0) -> Token {
  @tokens[min(@position + ahead, @tokens.size - 1)]
}

pub fn Tokens.next(edit self) -> Token {
  token = @peek()
  if token.kind != :end { @position += 1 }
  token
}

pub fn Tokens.eat(edit self, text: Str) -> Bool {
  if @peek().text != text { return false }
  _ = @next()
  true
}

pub fn Tokens.expect_text(edit self, text: Str) {
  if not @eat(text) { fail @unexpected("`{text}`") }
}

pub fn Tokens.skip_separators(edit self) {
  while @peek().kind == :separator { @position += 1 }
}

pub fn Tokens.line_at(self, position: Size) -> Int { @tokens[position].line }

// Returns the source of the tokens from position `start` to here, on one line and without comments.
pub fn Tokens.text_since(self, start: Size) -> Text {
  var text = "", end = @tokens[start].offset
  for token in @tokens[start..@position] {
    if token.offset > end { text.push(' ') }
    text.add(token.text)
    end = token.offset + token.text.size
  }

  text
}

// Whether the tokens from `start` up to `middle` are written as those after it are, up to here.
pub fn Tokens.are_alike_around(self, start: Size, middle: Size) -> Bool {
  (left, right) = (@tokens[start..middle], @tokens[middle + 1..@position])
  left.size == right.size and every at in 0..left.size { left[at].text == right[at].text }
}

pub fn Tokens.error_at(self, token: Token, message: Str) -> ParseError {
  scan.new(@source).error_at(token.offset, message)
}

pub fn Tokens.unexpected(self, wanted: Str) -> ParseError {
  token = @peek()
  found = match token.text {
    "" => "the end of the program"
    "\n" => "the end of the line"
    else => "`{token.text}`"
  }

  @error_at(token, "expected {wanted}, but found {found}")
}
