// What a clerk has entered, as the tests record it. Like the slow model, it calls none of the
// program's code.
import ./slow_model { Imposed, Model, Slot, Tie }

pub data Entry { slot: Slot, name: Text, sentence: Imposed? }

// The entries are in the order they were made.
pub data Docket { entries: List<Entry> = [], ties: List<Tie> = [], credit: Int = 0 }

pub fn Docket.model(self) -> Model {
  Model {
    terms: Map.of(@entries, entry => (entry.slot, entry.sentence.map(it => it.served().span()))),
    ties: @ties,
  }
}

pub fn Docket.model_in_full(self) -> Model {
  Model {
    terms: Map.of(@entries, entry => (entry.slot, entry.sentence.map(it => it.whole().span()))),
    ties: @ties,
  }
}

pub fn Docket.entry(self, slot: Slot) -> Entry {
  @entries.first_where(entry => entry.slot == slot) else panic("a tie joins two entries")
}

pub fn Docket.sentence(self, tie: Tie) -> Text {
  phrase = if tie.is_consecutive { "consecutive to" } else { "concurrent with" }
  "{@entry(tie.count).name} is {phrase} {@entry(tie.other).name}"
}

// Returns the ties that have this count at either end.
pub fn Docket.ties_of(self, slot: Slot) -> List<Tie> { @ties.filter(tie => touches(tie, slot)) }

fn touches(tie: Tie, slot: Slot) -> Bool { tie.count == slot or tie.other == slot }

// Returns the ties that g should make to this count.
pub fn Docket.group_ties(self, target: Slot) -> List<Tie> {
  @model().group_ties(target, @entries.map(entry => entry.slot), @model_in_full().terms)
}

// An entry for a slot that's in use keeps that one's place.
pub fn Docket.enter(edit self, take entry: Entry) {
  row = @entries.find_where(other => other.slot == entry.slot) else return @entries.push(entry)
  @entries[row] = entry
}

pub fn Docket.remove(edit self, slot: Slot) {
  @entries.retain(entry => entry.slot != slot)
  @ties.retain(tie => not touches(tie, slot))
}
