// The roster: the roles that should be filled, and what each asks of its processes.
import graph
import shlex

// Linux can't run more processes than this (PID_MAX_LIMIT).
pub const max_count = 4_194_304

pub type Count = Int where 0 <= it <= max_count

pub data Role {
  name: Text,
  program: Text,
  // Each list of words has to appear in the command line, side by side.
  arguments: List<List<Text>> = [],
  count: Count = 1,
  parent: Size? = none,  // the position of the parent's role in the roster
  folder: Text? = none,
  holds: List<Text> = [],
}

// Line 0 stands for the roster as a whole.
pub data Mistake { line_number: Int, message: Text }

table Setting | usage: Str          | may_repeat: Bool {
  program     | "program NAME"      | false
  arguments   | "arguments WORD..." | true
  count       | "count NUMBER"      | false
  parent      | "parent ROLE"       | false
  folder      | "folder PATH"       | false
  holds       | "holds PATH"        | true
}

// A role as it's written, before its parent has been looked up.
type Draft { role: Role, parent_name: Text? = none, line_number: Int, lines: Map<Setting, Int> }

// Returns the roles in order of name, so that nothing can depend on the order they were written in.
pub fn parse(text: Str) -> List<Role> {
  var drafts = read_drafts(text)
  if drafts.is_empty() { fail mistake(0, "there are no roles") }
  drafts.sort_by(draft => draft.role.name[..])

  var positions = Map<Text, Size>()
  for position, draft in drafts {
    name = draft.role.name
    if positions.has(name) {
      fail mistake(draft.line_number, "there's already a role {name}")
    }

    if not draft.lines.has(:program) {
      fail mistake(draft.line_number, "role {name} needs a `program` line")
    }

    positions[name] = position
  }

  var roles = List<Role>()
  for draft in drafts {
    var role = draft.role
    if draft.parent_name is some(name) {
      role.parent = positions.get(name) else fail draft.parent_mistake("there's no role {name}")
    }

    roles.push(role)
  }

  if find_own_ancestor(roles) is some(position) {
    fail drafts[position].parent_mistake("role {roles[position].name} is its own ancestor")
  }

  roles
}

fn read_drafts(text: Str) -> List<Draft> {
  var drafts = List<Draft>()
  for index, line in text.trim_prefix("\u{feff}").lines() {
    line_number = index + 1
    words = shlex.split(line, skip_comments: true)
      else fail mistake(line_number, "a quote or a backslash is left open")
    [keyword, ..] = words else continue
    if keyword == "role" {
      [_, name] = words else fail mistake(line_number, "expected `role NAME`")
      if name.is_empty() { fail mistake(line_number, "a role's name can't be empty") }
      drafts.push(Draft { role: Role { name, program: "" }, line_number, lines: Map() })
      continue
    }

    setting = Setting.from_name(keyword) else {
      known = Setting.all.map(each_one => each_one.name).join(", ")
      fail mistake(line_number, "`{keyword}` isn't one of: role, {known}")
    }

    edit draft = drafts.last() else fail mistake(line_number, "expected `role NAME` first")
    draft.apply(setting, words[1..], line_number)
  }

  drafts
}

fn Draft.apply(edit self, setting: Setting, values: [Text], line_number: Int) {
  if values.is_empty() or (values.size > 1 and setting is not :arguments) {
    fail mistake(line_number, "expected `{setting.usage}`")
  }

  if @lines.has(setting) and not setting.may_repeat {
    fail mistake(line_number, "role {@role.name} already has a `{setting.name}` line")
  }

  @lines[setting] = line_number
  value = values[0]
  match setting {
    :program => @role.program = parse_program(value, line_number)
    :arguments => @role.arguments.push(copy values)
    :count => @role.count = parse_count(value, line_number)
    :parent => @parent_name = value
    :folder => @role.folder = parse_path(value, line_number)
    :holds => @role.holds.push_unique(parse_path(value, line_number))
  }
}

fn parse_program(word: Str, line_number: Int) -> Text {
  if word.is_empty() or word.has('/') {
    fail mistake(line_number, "expected the program's name, without its folder")
  }

  word
}

fn parse_count(word: Str, line_number: Int) -> Count {
  if word.parse_digits(10) is some(number) and Count.of(number) is some(count) { return count }
  fail mistake(line_number, "expected a count from 0 to {max_count}")
}

// A relative path would mean something else in each folder that the checker is started from.
fn parse_path(word: Str, line_number: Int) -> Text {
  if not word.starts_with("/") {
    fail mistake(line_number, "expected a path that begins with /")
  }

  word
}

fn find_own_ancestor(roles: [Role]) -> Int? {
  parents = graph.Graph.of(roles, (edges, role) => {
    if role.parent is some(parent) { edges.add(parent) }
  })

  _ = parents.reverse_toposort() catch cycle {
    return Int(cycle.nodes.min() else panic("a cycle has nodes"))
  }

  none
}

fn Draft.parent_mistake(self, message: Str) -> Mistake {
  mistake(@lines.get(:parent) else panic("the role has a parent"), message)
}

fn mistake(line_number: Int, message: Str) -> Mistake { Mistake { line_number, message } }
