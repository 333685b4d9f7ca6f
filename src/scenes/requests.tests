// The lines that a client sends. They're written without the server's own types, so a change to the
// protocol shows up in the tests.
import json

fn request(kind: Str) -> json.Writer { json.object().text("type", kind) }

// An edit that's inside a `try` has no `seen`.
fn edit_of(kind: Str, name: Str, seen: Int?) -> json.Writer {
  named = request(kind).text("name", name)
  if seen is none { named } else { named.int("seen", seen) }
}

pub fn token_of(person: Str) -> Text { "a-long-token-for-{person}" }

pub fn greeting(person: Str) -> Text { request("join").text("token", token_of(person)).finish() }

pub fn add(name: Str, x: Int, y: Int, width: Int, depth: Int, floors: Int) -> Text {
  request("add")
    .text("name", name)
    .int("x", x)
    .int("y", y)
    .int("width", width)
    .int("depth", depth)
    .int("floors", floors)
    .finish()
}

pub fn reshape_house(field: Str, value: Int, seen: Int? = none) -> Text {
  edit_of("reshape", "house", seen).object("to", json.object().int(field, value)).finish()
}

pub fn remove(name: Str, seen: Int? = none) -> Text { edit_of("remove", name, seen).finish() }

pub fn agree(seen: Int) -> Text { request("agree").int("seen", seen).finish() }

pub const withdraw = request("withdraw").finish()

pub fn try_edits(edits: [Text], seen: Int) -> Text {
  request("try").int("seen", seen).raw_list("edits", edits).finish()
}

pub fn promise(trial: Int) -> Text { request("promise").int("trial", trial).finish() }

pub fn take_trial(trial: Int) -> Text { request("take").int("trial", trial).finish() }

pub fn drop_trial(trial: Int) -> Text { request("drop").int("trial", trial).finish() }

pub fn undo(seen: Int) -> Text { request("undo").int("seen", seen).finish() }

// ## Requests that many scenes make

pub const add_house = add("house", 500, 500, 1000, 800, 2)
pub const add_shed = add("shed", -900, 600, 200, 200, 1)  // It's in Keller's garden.
pub const move_house = reshape_house("x", 200, seen: 2)   // It's then 2 m from Keller.
pub const raise_house = reshape_house("roof", 10, seen: 3)
pub const try_third_floor = try_edits([reshape_house("floors", 3)], seen: 3)
