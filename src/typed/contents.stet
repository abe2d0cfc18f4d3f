// Says what a caller's type declares at each place in its JSON.
import format { Layout, Member, Variant, Written }
import json { Tree }
import ./record_type { is_exact }

// What's declared of one object or list. Nothing is known of what's written as `:anything`.
pub type Contents {
  pub readonly fields: List<read Member> = [],
  pub readonly version: Int? = none,  // Only a record has one.
  // An object's other members that have names of their own, which are a variant's cases or its tag.
  cases: Map<Text, Written> = Map(),
  other_members: Written = :anything,
  pub readonly tags: List<Text> = [],
  pub readonly key: Written = :text,  // What its other members' names are read as.
  is_named_by_case: Bool = false,  // It's a variant whose member's name says which case it is.
  pub readonly is_untyped: Bool = false,  // It's a raw value, or is inside one.
  lacks_case: Bool = false,  // It's a tagged variant, and its tag isn't one of the cases.
  // A tuple's items.
  pub readonly positions: List<Written> = [],
  other_items: Written = :anything,
  pub readonly list_kind: ListKind = :positions,
}

// What a list stands for. `pairs` is a Map, and `positions` is a tuple, or is inside a raw value.
pub type ListKind = positions | sequence | set | pairs

// `tree` is the value's JSON, which says what case of a variant it is.
pub fn Contents.of(tree: Tree, written: Written, layout: Layout) -> Contents {
  from layout

  var contents = Contents {}
  contents.add(tree, written, layout)
  contents
}

pub fn Contents.field(self, name: Str) -> read Member? {
  from self

  @fields.first_where(field => field.name == name)
}

pub fn Contents.member(self, name: Str) -> Written {
  if @field(name) is some(field) { return field.value }
  @cases.get(name) else @other_members
}

// Whether a member with this name is one of a variant's cases.
pub fn Contents.is_case(self, name: Str) -> Bool { @is_named_by_case and @is_entry_or_case(name) }

pub fn Contents.is_entry_or_case(self, name: Str) -> Bool {
  @field(name) is none and @member(name) is not :anything
}

// Whether a member with this name is the entry of a Map whose keys aren't plain text.
pub fn Contents.is_parsed_key(self, name: Str) -> Bool {
  @key is not :text and @field(name) is none and not @cases.has(name)
}

// Whether a member with this name might take a default, if it were missing.
pub fn Contents.may_have_default(self, name: Str) -> Bool {
  if @field(name) is some(field) { return field.has_default }
  @lacks_case and not @cases.has(name)
}

// Whether null under this name is another value than having no such member, as it is for a Map's
// entry or a variant's case that can hold none.
pub fn Contents.holds_null(self, name: Str, layout: Layout) -> Bool {
  if @field(name) is some(field) { return field.presence is :omits_none_keeps_null }

  @is_untyped or takes_null(@member(name), layout)
}

pub fn Contents.keeps_unknown(self) -> Bool { @other_members is :unknown }

pub fn Contents.item(self, at: Int) -> Written { @positions.get(at) else @other_items }

fn Contents.add(edit self, tree: Tree, written: Written, layout: Layout) {
  from layout

  if written is :anything or is_raw(written, layout) { @is_untyped = true }

  match unwrapped(written, layout) {
    :list(item, _) | :array(item, _, _) => {
      @other_items = item
      @list_kind = :sequence
    }
    :set(item) => {
      @other_items = item
      @list_kind = :set
    }
    :tuple(items) => @positions = items
    :map(key, value, _, :object) => {
      @other_members = value
      @key = key
    }
    :map(key, value, _, _) => {
      @other_items = :tuple([key, value])
      @list_kind = :pairs
    }
    :named(at) => match layout.types[at].laid {
      :record(record) => {
        if @version is none { @version = record.version }
        for field in record.members {
          if field.role is :value { @fields.push(field) }
          if field.role is :keeps { @other_members = :unknown }

          // allow(may-not-terminate): json refuses a type that's flattened into itself, by any means.
          if field.role is :flat { @add(tree, field.value, layout) }
        }
      }
      :variant(variant) => @add_cases(tree, variant, layout)
      else => {}
    }
    else => {}
  }
}

fn Contents.add_cases(edit self, tree: Tree, variant: Variant, layout: Layout) {
  from layout

  if variant.tag is some(tag) {
    @cases[tag] = :text
    @tags.push(tag)
    if not variant.cases.any(case => tree.get(tag)?.as_text() == case.name) { @lacks_case = true }
  }

  if variant.tag is none and not variant.is_untagged { @is_named_by_case = true }

  for case in variant.cases {
    held: Written = if case.values is [only] { only } else { :tuple(case.values) }
    if case.role is :keeps {
      if @other_members is :anything { @other_members = :unknown }
    } else if variant.tag is some(tag) {
      if tree.get(tag)?.as_text() == case.name { @add(tree, held, layout) }
    } else if variant.is_untagged {
      // At most one case is an object and one is a list, so they declare different things.
      @add(tree, held, layout)
    } else {
      @cases[case.name] = held
    }
  }
}

// Whether the type has a reader of its own, which may keep the text that it's given.
pub fn is_raw(written: Written, layout: Layout) -> Bool {
  match unwrapped(written, layout) {
    :by_hand(_) | :unknown => true
    :named(at) => layout.types[at].laid is :by_hand
    else => false
  }
}

// Whether one of the type's values may be written as null.
pub fn takes_null(written: Written, layout: Layout) -> Bool {
  match written {
    :optional(_) | :unknown | :by_hand("json.Tree") => true
    :by_hand(name) => not is_exact(name)

    // allow(may-not-terminate): json refuses a type that's written as itself.
    :boxed(inner) | :frozen(inner) => takes_null(inner, layout)
    :named(at) => match layout.types[at].laid {
      :wrapper(inner, _, _) | :stand_in(inner, _) => takes_null(inner, layout)
      :by_hand => not is_exact(layout.types[at].full_name)
      else => false
    }
    else => false
  }
}

// Leaves out the layers of a type that its JSON doesn't show.
pub fn unwrapped(written: Written, layout: Layout) -> Written {
  match written {
    // allow(may-not-terminate): json refuses a type that's written as itself.
    :optional(inner) | :boxed(inner) | :frozen(inner) | :flat(inner) => unwrapped(inner, layout)
    :named(at) if layout.types[at].laid is :wrapper(inner, _, _) | :stand_in(inner, _) =>
      unwrapped(inner, layout)
    else => written
  }
}
