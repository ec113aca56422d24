// The roster: the roles that should be filled, and what each asks of its processes.
import graph
import shlex

// Linux can't run more processes than this (PID_MAX_LIMIT).
pub const max_count = 4_194_304

pub type Count = Int where 0 <= it <= max_count

// Keeps a file from every process outside a role, or with `allows_reading`, only from writers.
pub data Ban { path: Text, allows_reading: Bool = false }

// Names a ban by its role's position in the roster, and its own among that role's bans.
pub data BanId { role: Size, at: Size }

pub data Role {
  name: Text,
  program: Text,
  // Each list of words has to appear in the command line, side by side.
  arguments: List<List<Text>> = [],
  count: Count = 1,
  parent: Size? = none,  // the position of the parent's role in the roster
  folder: Text? = none,
  holds: List<Text> = [],
  writes: List<Text> = [],       // these have to be open for writing, and aren't in `holds` as well
  bans: List<Ban> = [],          // one for each path, in order of path
  shares_with: List<Size> = [],  // the positions of the roles that its bans don't cover
}

// Whether the bans of the role at `position` cover a process that has this seat.
pub fn Role.bans_cover(self, position: Size, seat: Size?) -> Bool {
  own = seat else return true
  own != position and not @shares_with.has(own)
}

// Line 0 stands for the roster as a whole.
pub data Mistake { line_number: Int, message: Text }

table Setting  | usage: Str          | may_repeat: Bool {
  program      | "program NAME"      | false
  arguments    | "arguments WORD..." | true
  count        | "count NUMBER"      | false
  parent       | "parent ROLE"       | false
  folder       | "folder PATH"       | false
  holds        | "holds PATH"        | true
  holds_alone  | "holds-alone PATH"  | true
  writes_alone | "writes-alone PATH" | true
  shares_with  | "shares-with ROLE"  | true
}

fn Setting.keyword(self) -> Str { @usage.cut(' ').0 }

// A line that asks for a file to be open.
data Need { path: Text, is_writing: Bool, line_number: Int }

// A role as it's written, before the roles that it names have been looked up.
type Draft {
  role: Role,
  parent_name: Text? = none,
  sharers: List<(Text, Int)> = [],  // each role that it shares with, and the line that says so
  needs: List<Need> = [],
  bans: List<Ban> = [],
  line_number: Int,
  lines: Map<Setting, Int>,
}

// Returns the roles in order of name, so that nothing can depend on the order they were written in.
pub fn parse(text: Str) -> List<Role> {
  var drafts = read_drafts(text)
  if drafts.is_empty() { fail mistake(0, "there are no roles") }
  drafts.sort_by(draft => draft.role.name[..])

  var positions = Map<Text, Size>()
  for position, draft in drafts {
    name = draft.role.name
    if positions.has(name) {
      fail mistake(draft.line_number, "there's already a role {name}")
    }

    if not draft.lines.has(:program) {
      fail mistake(draft.line_number, "role {name} needs a `program` line")
    }

    positions[name] = position
  }

  var roles = List<Role>()
  for draft in drafts {
    var role = draft.with_files()
    if draft.parent_name is some(name) {
      role.parent = positions.get(name) else fail draft.parent_mistake("there's no role {name}")
    }

    for (name, line_number) in draft.sharers {
      sharer = positions.get(name) else fail mistake(line_number, "there's no role {name}")
      role.shares_with.push_unique(sharer)
    }

    roles.push(role)
  }

  if find_own_ancestor(roles) is some(position) {
    fail drafts[position].parent_mistake("role {roles[position].name} is its own ancestor")
  }

  refuse_clashes(roles, drafts)
  roles
}

fn read_drafts(text: Str) -> List<Draft> {
  var drafts = List<Draft>()
  for index, line in text.trim_prefix("\u{feff}").lines() {
    line_number = index + 1
    words = shlex.split(line, skip_comments: true)
      else fail mistake(line_number, "a quote or a backslash is left open")
    [keyword, ..] = words else continue
    if keyword == "role" {
      [_, name] = words else fail mistake(line_number, "expected `role NAME`")
      if name.is_empty() { fail mistake(line_number, "a role's name can't be empty") }
      drafts.push(Draft { role: Role { name, program: "" }, line_number, lines: Map() })
      continue
    }

    setting = Setting.all.first_where(each_one => each_one.keyword() == keyword) else {
      known = Setting.all.map(each_one => each_one.keyword()).join(", ")
      fail mistake(line_number, "`{keyword}` isn't one of: role, {known}")
    }

    edit draft = drafts.last() else fail mistake(line_number, "expected `role NAME` first")
    draft.apply(setting, words[1..], line_number)
  }

  drafts
}

fn Draft.apply(edit self, setting: Setting, values: [Text], line_number: Int) {
  if values.is_empty() or (values.size > 1 and setting is not :arguments) {
    fail mistake(line_number, "expected `{setting.usage}`")
  }

  if @lines.has(setting) and not setting.may_repeat {
    fail mistake(line_number, "role {@role.name} already has a `{setting.keyword()}` line")
  }

  @lines[setting] = line_number
  value = values[0]
  match setting {
    :program => @role.program = parse_program(value, line_number)
    :arguments => @role.arguments.push(copy values)
    :count => @role.count = parse_count(value, line_number)
    :parent => @parent_name = value
    :folder => @role.folder = parse_path(value, line_number)
    :holds | :holds_alone | :writes_alone => {
      path = parse_path(value, line_number)
      is_writing = setting is :writes_alone
      @needs.push(Need { path, is_writing, line_number })
      if setting is not :holds { @bans.push(Ban { path, allows_reading: is_writing }) }
    }
    :shares_with => @sharers.push((value, line_number))
  }
}

// Where several lines name one path, only the strictest need and the strictest ban are kept.
fn Draft.with_files(self) -> Role {
  var role = Role { ..@role, bans: @bans.sorted_by(ban => (ban.path[..], ban.allows_reading)) }
  role.bans.dedup_by(ban => ban.path[..])
  for need in @needs {
    if need.is_writing {
      role.writes.push_unique(need.path)
    } else {
      role.holds.push_unique(need.path)
    }
  }

  role.holds.retain(path => not role.writes.has(path))
  role
}

// No site could meet a roster that both asks for a file to be open and bans it. Paths are compared
// as they're spelled, since only a look can tell which names are one file.
fn refuse_clashes(roles: [Role], drafts: [Draft]) {
  var bans_on = Map<Text, List<(Size, Ban)>>()
  for owner, role in roles {
    for ban in role.bans { bans_on.get_or_insert(ban.path, []).push((owner, ban)) }
  }

  for position, draft in drafts {
    if draft.role.count == 0 { continue }
    for need in draft.needs {
      bans = bans_on.get(need.path) else continue
      for (owner, ban) in bans {
        if ban.allows_reading and not need.is_writing { continue }
        if not roles[owner].bans_cover(owner, position) { continue }
        verb = if need.is_writing { "write" } else { "hold" }
        fail mistake(
          need.line_number,
          "role {draft.role.name} has to {verb} {need.path}, but role {roles[owner].name} bans that",
        )
      }
    }
  }
}

fn parse_program(word: Str, line_number: Int) -> Text {
  if word.is_empty() or word.has('/') {
    fail mistake(line_number, "expected the program's name, without its folder")
  }

  word
}

fn parse_count(word: Str, line_number: Int) -> Count {
  if word.parse_digits(10) is some(number) and Count.of(number) is some(count) { return count }
  fail mistake(line_number, "expected a count from 0 to {max_count}")
}

// A relative path would mean something else in each folder that the checker is started from.
fn parse_path(word: Str, line_number: Int) -> Text {
  if not word.starts_with("/") {
    fail mistake(line_number, "expected a path that begins with /")
  }

  word
}

fn find_own_ancestor(roles: [Role]) -> Int? {
  parents = graph.Graph.of(roles, (edges, role) => {
    if role.parent is some(parent) { edges.add(parent) }
  })

  _ = parents.reverse_toposort() catch cycle {
    return Int(cycle.nodes.min() else panic("a cycle has nodes"))
  }

  none
}

fn Draft.parent_mistake(self, message: Str) -> Mistake {
  mistake(@lines.get(:parent) else panic("the role has a parent"), message)
}

fn mistake(line_number: Int, message: Str) -> Mistake { Mistake { line_number, message } }
