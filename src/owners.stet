// The table that turns the second volume's owner numbers into the first's. Each line is
// `user OLD NEW` or `group OLD NEW`, and # starts a comment.
import ./ext/attributes { AccessList, Id, Role }
import ./ext/inode { Owner }
import ./ext/volume { Volume }

// The largest number stands for "no owner" in Linux's system calls.
type NewNumber = u32 where it < 0xffff_ffff

pub type Table { pub readonly numbers: Map<Id, u32> }

pub type Problem =
  | bad_line(Size)
  | contradiction(line: Size, id: Id)
  | missing(List<Id>)
  | named_twice(Id)

Problem is Shown {
  fn text(self) -> Text {
    match self {
      :bad_line(line) => "line {line} should be `user OLD NEW` or `group OLD NEW`"
      :contradiction(line, id) => "line {line} gives {describe(id)} a second number"
      :missing(ids) => "the table has no line for {ids.map(describe).join(", ")}"
      :named_twice(id) => "the table would put {describe(id)} twice in one access control list"
    }
  }
}

fn describe(id: Id) -> Text { "{id.role.name} {id.number}" }

pub fn parse(text: Str) -> Table {
  var numbers = Map<Id, u32>()
  for index, line in text.lines() {
    (before_comment, _) = line.cut('#')
    if before_comment.is_blank() { continue }
    (id, number) = parse_line(before_comment) else fail Problem.bad_line(index + 1)
    if numbers.put(id, number) is some(earlier) and earlier != number {
      fail Problem.contradiction(index + 1, id)
    }
  }

  Table { numbers }
}

fn parse_line(line: Str) -> (Id, NewNumber)? {
  [role, from, to] = line.words().list() else return none
  id = Id { role: try Role.from_name(role), number: try u32.of(try from.parse_digits(10)) }
  (id, try NewNumber.of(try u32.of(try to.parse_digits(10))))
}

// Fails unless the table has everyone who owns a file on the volume, or is named in one's access
// control list. It names all who are missing, so that one edit can mend the table.
pub fn Table.check(self, source: Volume) {
  claim if succeeds {
    every _, file in source.files {
      @has_owner(file.inode.owner()) and @has_everyone_in(source.access_lists(file.inode))
    }
  }

  var missing = Set<Id>()
  for _, file in source.files {
    invariant every number, done in source.files {
      _rest.has(number)
        or missing.size > 0
        or (@has_owner(done.inode.owner()) and @has_everyone_in(source.access_lists(done.inode)))
    }

    owner = file.inode.owner()
    @note_if_missing(Id { role: :user, number: owner.user }, edit missing)
    @note_if_missing(Id { role: :group, number: owner.group }, edit missing)
    @check_lists(source.access_lists(file.inode), edit missing)
  }

  if not missing.is_empty() { fail Problem.missing(missing.keys().sorted_by(sort_key)) }
}

spec fn Table.has_owner(self, owner: Owner) -> Bool {
  @numbers.has(Id { role: :user, number: owner.user })
    and @numbers.has(Id { role: :group, number: owner.group })
}

spec fn Table.has_everyone_in(self, lists: [AccessList]) -> Bool {
  every list in lists {
    every rule in list.rules {
      if rule.id is some(id) { @numbers.has(id) }
    }
  }
}

fn sort_key(id: Id) -> (Int, u32) { (Int(id.role), id.number) }

fn Table.note_if_missing(self, id: Id, edit missing: Set<Id>) {
  claim missing.size >= (old missing).size
  claim @numbers.has(id) or missing.size > 0

  if not @numbers.has(id) { missing.add(id) }
}

fn Table.check_lists(self, lists: [AccessList], edit missing: Set<Id>) {
  claim missing.size >= (old missing).size
  claim if succeeds { missing.size > 0 or @has_everyone_in(lists) }

  for list in lists {
    @check_list(list.rules.filter_map(rule => rule.id), edit missing)
  }
}

// Two people may become one, but not if that would give them two rules in one list.
fn Table.check_list(self, ids: [Id], edit missing: Set<Id>) {
  claim missing.size >= (old missing).size
  claim if succeeds {
    missing.size > 0 or every id in ids { @numbers.has(id) }
  }

  var named = Set<Id>()
  for id in ids {
    @note_if_missing(id, edit missing)
    if @numbers.has(id) and not named.add(@translate(id)) {
      fail Problem.named_twice(@translate(id))
    }
  }
}

pub fn Table.translate(self, id: Id) -> Id {
  claim result.role == id.role and @numbers.get(id) == result.number

  Id { ..id, number: @numbers.get(id) else panic("`check` finds a missing owner first") }
}

pub fn Table.translate_owner(self, owner: Owner) -> Owner {
  claim @numbers.get(Id { role: :user, number: owner.user }) == result.user
  claim @numbers.get(Id { role: :group, number: owner.group }) == result.group

  Owner {
    user: @translate(Id { role: :user, number: owner.user }).number,
    group: @translate(Id { role: :group, number: owner.group }).number,
  }
}
