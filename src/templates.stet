// A setting's value as it's declared, which is text with placeholders.
import scan
import ./declarations { Name }

// Text that can go between single quotes, on one line of a settings file.
pub type Quotable = Text
  where not it.has('\''), "can't have a single quote",
    not it.has_controls(), "can't have a control character"

pub type Template { pub readonly source: Quotable, pub readonly pieces: List<Piece> }

pub type Piece =
  | text(Text)
  | environment
  | service
  | endpoint(Role, Name, Part)  // the name is a capability's

pub type Role = need | offer
pub type Part = host | port | address | url

const braces = ascii_set(`{}`)

const brace_rule = `has a brace that isn't {{, }} or part of {environment}, {service}, `
  + `{need.CAPABILITY.PART} or {offer.CAPABILITY.PART}, where PART is host, port, address or url`

// JSON has a template as its source.
pub Template is StandIn {
  rejection = brace_rule
  fn stand_in(self) -> Quotable { @source }
  fn from_stand_in(take source: Quotable) -> Template? { Template.parse(source) }
}

pub fn Template.parse(source: Quotable) -> Template? {
  var scanner = scan.new(source), pieces = List<Piece>()
  while not scanner.is_at_end() { pieces.push(try next_piece(edit scanner)) }
  Template { source, pieces }
}

fn next_piece(edit scanner: scan.Scanner) -> Piece? {
  if scanner.eat(`{{`) { return :text(`{`) }
  if scanner.eat(`}}`) { return :text(`}`) }
  if scanner.eat(`}`) { return none }
  if not scanner.eat(`{`) { return :text(scanner.eat_until_one_of(braces)) }

  inside = scanner.eat_until('}')
  if scanner.eat(`}`) { placeholder(inside) } else { none }
}

fn placeholder(inside: Str) -> Piece? {
  match inside.split('.').list() {
    ["environment"] => :environment
    ["service"] => :service
    [role, capability, part] => {
      :endpoint(try Role.from_name(role), try Name.of(capability), try Part.from_name(part))
    }
    else => none
  }
}
