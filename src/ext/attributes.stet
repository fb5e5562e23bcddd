// Extended attributes, which are in the spare end of an inode or in a block that inodes may share.
// A merge carries them over as they are, except that access control lists have owner numbers.
//
// An attribute has a 16-byte entry and then its name, and its value is further on. The entry has
// the name's size in 1 byte, the attribute's kind in 1, the value's offset in 2, 4 unused bytes,
// the value's size in 4 and a hash in 4.
import ./checksum { Sum }
import ./inode { Inode }
import ./superblock { Block }

const magic = 0xea02_0000
const entry_size = 16
const access_kind = 2
const default_kind = 3  // A folder's list for the files that are made in it
const security_kind = 6
const list_version = 1
const hash_at = 12

const references_at = 4
const block_hash_at = 12
const checksum_at = 16
const block_header_size = 32

pub type Role = user | group

// A user's or a group's number.
pub data Id { role: Role, number: u32 }

// One line of an access control list. Some lines, such as the one for everyone else, name nobody.
pub data Rule { tag: u16, permissions: u16, id: Id? }

pub data AccessList { is_default: Bool, rules: List<Rule> }

// Any attribute but an access control list. `kind` stands for the name's prefix, such as "user.".
pub data Other { kind: u8, name: List<u8>, value: List<u8> }

// Whether its whole name starts with "security.". The kind 0 has no prefix.
pub fn Other.is_security(self) -> Bool {
  @kind == security_kind or (@kind == 0 and @name.starts_with("security."))
}

type Entry { at: Size, value_at: Size, value_end: Size }
type Stored { entry_at: Size, value_at: Size, has_hash: Bool, list: AccessList }

// The attributes in one inode or block, and where they are.
pub type Attributes {
  entries: List<Entry> = [],
  stored: List<Stored> = [],
  pub readonly others: List<Other> = [],
  pub readonly has_right_hashes: Bool = true,
}

pub fn Attributes.lists(self) -> List<AccessList> { @stored.map(stored => stored.list) }

// Returns none if the attributes can't be read.
pub fn in_inode(inode: Inode) -> Attributes? {
  start = inode.fields_end()
  if start > inode.raw.size { return none }
  if inode.raw.le32(start) != magic { return Attributes {} }
  parse(inode.raw, start + 4, start + 4, needs_hashes: false)
}

// Returns none if the block can't be read.
pub fn in_block(block: [u8]) -> Attributes? {
  if block.le32(0) != magic { return none }
  parse(block, block_header_size, 0, needs_hashes: true)
}

// Returns how many inodes share the block.
pub fn references(block: [u8]) -> u32 { block.load_le32(references_at) }

pub fn set_references(edit block: [u8], count: u32) { block.store_le32(references_at, count) }

fn checksum(block: [u8], address: Block, volume_seed: Sum) -> u32 {
  volume_seed.add_le64(address).add_around(block, checksum_at, 4).value
}

pub fn is_sealed(block: [u8], address: Block, volume_seed: Sum) -> Bool {
  block.load_le32(checksum_at) == checksum(block, address, volume_seed)
}

pub fn seal(edit block: [u8], address: Block, volume_seed: Sum) {
  block.store_le32(checksum_at, checksum(block, address, volume_seed))
}

// An entry in an inode needn't have a hash, and then has 0.
fn parse(raw: [u8], entries_at: Size, values_from: Size, needs_hashes: Bool) -> Attributes? {
  var found = Attributes {}, at = entries_at
  while (try raw.le32(at)) != 0 {
    entry = try raw.slice(at, at + entry_size)
    name = try raw.slice(at + entry_size, at + entry_size + Int(entry[0]))

    // An empty value's offset means nothing.
    value_size = Int(entry.load_le32(8))
    value_at = if value_size == 0 { raw.size } else { values_from + Int(entry.load_le16(2)) }
    value = try raw.slice(value_at, value_at + value_size)
    hash = entry.load_le32(hash_at)
    has_hash = needs_hashes or hash != 0
    if has_hash and not is_hash_of(hash, name, raw[value_at..], value_size) {
      found.has_right_hashes = false
    }

    if name.is_empty() and (entry[1] == access_kind or entry[1] == default_kind) {
      list = AccessList { is_default: entry[1] == default_kind, rules: try parse_rules(value) }
      found.stored.push(Stored { entry_at: at, value_at, has_hash, list })
    } else {
      found.others.push(Other { kind: entry[1], name, value })
    }

    found.entries.push(Entry { at, value_at, value_end: value_at + value_size })
    at += (entry_size + name.size).round_up(4)
  }

  if are_values_apart(found.entries, at + 4) { found } else { none }
}

// If a value shared bytes with another, or with the entries, translating a list could change it.
fn are_values_apart(entries: [Entry], entries_end: Size) -> Bool {
  var end = entries_end
  for entry in entries.sorted_by(entry => entry.value_at) {
    if entry.value_at < end { return false }
    end = entry.value_end
  }

  true
}

table role_of(tag: u16) -> Role? {
  0x2  => :user
  0x8  => :group
  else => none
}

fn parse_rules(value: [u8]) -> List<Rule>? {
  if value.le32(0) != list_version { return none }
  var rules = List<Rule>(), at = 4
  while at < value.size {
    var rule = Rule { tag: try value.le16(at), permissions: try value.le16(at + 2), id: none }
    at += 4
    if role_of(rule.tag) is some(role) {
      rule.id = Id { role, number: try value.le32(at) }
      at += 4
    }

    rules.push(rule)
  }

  rules
}

fn encode_rules(rules: [Rule]) -> List<u8> {
  var value = List<u8>()
  value.put_le32(list_version)
  for rule in rules {
    value.put_le16(rule.tag)
    value.put_le16(rule.permissions)
    if rule.id is some(id) { value.put_le32(id.number) }
  }

  value
}

// Returns the list with its new numbers, in the order that POSIX keeps it in.
pub fn AccessList.translated(self, translate: fn(Id) -> Id) -> AccessList {
  rules = @rules.map(rule => Rule { ..rule, id: rule.id.map(translate) })
  AccessList { is_default: @is_default, rules }.in_order()
}

pub fn AccessList.in_order(self) -> AccessList {
  rules = @rules.sorted_by(rule => (rule.tag, rule.id?.number else 0))
  AccessList { is_default: @is_default, rules }
}

fn mix(hash: u32, word: u32) -> u32 { hash.rotate_left(16) ^ word }

// Older kernels took the bytes of a name as signed, and e2fsck accepts either.
fn entry_hash(name: [u8], padded_value: [u8], is_signed: Bool = false) -> u32 {
  var hash = u32(0)
  for byte in name {
    hash = hash.rotate_left(5) ^ if is_signed { u32.wrap(i8.wrap(byte)) } else { u32(byte) }
  }

  for at in 0..padded_value.size by 4 { hash = mix(hash, padded_value.load_le32(at)) }
  hash
}

// The value is at the start of `rest`. A hash covers whole words, so its padding counts too.
fn is_hash_of(hash: u32, name: [u8], rest: [u8], value_size: Size) -> Bool {
  padded = rest.slice(0, value_size.round_up(4)) else return false
  hash == entry_hash(name, padded) or hash == entry_hash(name, padded, is_signed: true)
}

// `raw` has to be the bytes that these attributes were found in.
fn Attributes.translate(self, edit raw: [u8], translate: fn(Id) -> Id) {
  for stored in @stored {
    value = encode_rules(stored.list.translated(translate).rules)
    edit place = raw[stored.value_at..stored.value_at + value.size]
    change = entry_hash([], place) ^ entry_hash([], value)
    place.copy_from(value)

    // The hash isn't worked out afresh, so one that was wrong stays wrong.
    at = stored.entry_at + hash_at
    if stored.has_hash { raw.store_le32(at, raw.load_le32(at) ^ change) }
  }
}

pub fn translate_inode(edit inode: Inode, translate: fn(Id) -> Id) {
  found = in_inode(inode) else panic("attributes are checked when a volume is read")
  if found.stored.is_empty() { return }
  var raw = copy inode.raw
  found.translate(edit raw, translate)
  inode = Inode(raw)
}

pub fn translate_block(edit block: [u8], translate: fn(Id) -> Id) {
  found = in_block(block) else panic("attributes are checked when a volume is read")
  if found.stored.is_empty() { return }
  found.translate(edit block, translate)

  hashes = found.entries.map(entry => block.load_le32(entry.at + hash_at))
  var hash = u32(0)
  for next in hashes { hash = mix(hash, next) }
  block.store_le32(block_hash_at, if hashes.has(0) { 0 } else { hash })
}
