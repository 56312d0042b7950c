// An uploaded record, and how far its pairing has come.
import unicode
import server/store
import ./due
import ./words

part upgrades/record_versions

pub type RecordId = Text where 1 <= it.size <= 100

pub type RecordText = Text
  where it.size <= 1_000 and not unicode.trim(it).is_empty(),
    "must have 1 to 1000 bytes, and not be blank"

// Of one source's filed records with one wording, the lowest id stands for them all, and the others
// are copies. `waiting_since` and `filed_under` are how the `stage` is saved, so only this module
// sets them.
pub data Record {
  text: RecordText,
  words: List<Text>,
  waiting_since: Moment?,
  is_copy: Bool = false,
  catalog: Text? = none,
  filed_under: Text? = none,
}

// A record goes from new to paired, and after each move from moved to refiled to paired again. It
// waits for a search at every stage but paired.
pub type Stage =
  | new      // It isn't filed yet, so no search finds it.
  | paired   // It's filed under its catalog.
  | moved    // It's filed under its old catalog, since one change can't refile a whole move.
  | refiled  // It's filed under its new catalog.

pub fn Record.stage(self) -> Stage {
  if @waiting_since is none { return :paired }
  if @filed_under is none { return :new }
  if @filed_under == @catalog { :refiled } else { :moved }
}

pub fn Record.new(text: RecordText, catalog: Text?, now: Moment) -> Record {
  claim result.stage() is :new

  Record { text, words: words.of(text), waiting_since: now, catalog }
}

// A record that waits already keeps its turn, and stays where it's filed.
pub fn Record.move_to(edit self, name: Str, now: Moment) {
  claim (@stage() is :new) == ((old self).stage() is :new) and @stage() is not :paired

  if @stage() is :paired {
    @filed_under = @source()
    @waiting_since = now
  }

  @catalog = name
}

pub fn Record.as_refiled(self) -> Record {
  claim if @stage() is :moved and @catalog is not none { result.stage() is :refiled }

  Record { ..self, filed_under: @catalog }
}

pub fn Record.as_paired(self) -> Record {
  claim result.stage() is :paired

  Record { ..self, waiting_since: none, filed_under: none }
}

pub fn Record.keep_turn(edit self) { @waiting_since = @waiting_since.map(due.keeping_turn) }

pub fn Record.wording(self) -> Text { @words.join(" ") }

// Returns the catalog that a search takes it to be in. The records with no catalog count as one,
// which has a name that no other can.
pub fn Record.source(self) -> Text { @filed_under else @catalog else "" }
