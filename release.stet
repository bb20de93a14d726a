// A game's releases, and how a save names one.

import cursor
import sha256
import ./layout { Layout, Variable, has_distinct_names }
import ./manifest { ReleaseMark }
import ./world { Rules, World }

// Reads the world of the release before, and changes the new one, which already has the words that
// both releases share. Like a tick function, it can't use a port.
pub type FixUp = fn(World, edit World)

// A release with no `rules` is retired. It can't be played, or replay its saves' inputs.
pub data Release {
  number: Size,
  variables: List<Variable>,
  rules: Rules? = none,
  fix_up: FixUp? = none,
}

pub type BadReleases =
  | empty
  | out_of_sequence(release: Size)
  | repeated_name(release: Size, name: Text)
  | last_retired(release: Size)

BadReleases is Shown {
  fn text(self) -> LogLine {
    match self {
      :empty => "the list of releases is empty"
      :out_of_sequence(release) => "release {release} isn't one more than the one listed before it"
      :repeated_name(release, name) => "release {release} has two variables named {name}"
      :last_retired(release) => "release {release} is listed last, but has no tick function to play"
    }
  }
}

// Returns the tick function to play, which is the last release's.
pub fn check_list(releases: [Release]) -> Rules fails BadReleases {
  spec is_well_formed = not releases.is_empty() and every at, release in releases {
    release.number == releases[0].number + at and has_distinct_names(release.variables)
  }

  claim succeeds == (is_well_formed and releases.last()?.rules is not none)
  claim if succeeds {
    releases.last()?.rules is some(rules) and identical(result, rules)
  }

  claim if fails :last_retired(number) { is_well_formed and releases.last()?.number == number }

  if releases.is_empty() { fail :empty }
  for at, release in releases {
    if release.number != releases[0].number + at { fail :out_of_sequence(release.number) }
    if repeated_name(release.variables) is some(name) { fail :repeated_name(release.number, name) }
  }

  played = releases[releases.size - 1]
  played.rules else fail :last_retired(played.number)
}

fn repeated_name(variables: [Variable]) -> Text? {
  claim (result is none) == has_distinct_names(variables)

  var names = Set<Text>()
  for at, variable in variables {
    invariant every name in names {
      any earlier in 0..at { variables[earlier].name == name }
    }

    if names.has(variable.name) { return variable.name }
    names.add(variable.name)
  }

  none
}

internal fn Release.layout(self) -> Layout { Layout.of(@variables) }

internal fn Release.mark(self) -> ReleaseMark? {
  if @number == 0 { return none }
  ReleaseMark { number: @number, variables_hash: hash_of(@variables) }
}

// Saves hold this hash, so any change to it would refuse them all.
fn hash_of(variables: [Variable]) -> [u8; 32] {
  var listing = List<u8>()
  for variable in variables {
    cursor.put_length_prefixed(edit listing, variable.name)
    listing.put_le64(u64(variable.rows))
    listing.put_le64(u64(variable.columns))
  }

  sha256.sha256(listing)
}
