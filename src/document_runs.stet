// Joins the documents that each spell lacks into unbroken runs of days.
import time { Date, days_between }
import ./facts { Name }
import ./names { name_key }
import ./spell { Spell }

// The first and last days of a run on which a document is lacking.
pub data DocumentRun { name: Name, document: Text, from: Date, through: Date }

// A document is found by its key, since two classes may spell it differently.
pub type DocumentRuns { by_person: List<Map<Text, List<DocumentRun>>> }

pub fn DocumentRuns.new(people: Size) -> DocumentRuns {
  DocumentRuns { by_person: List.filled(people, Map()) }
}

// Spells have to be added in order, and no person's documents may have repeats.
pub fn DocumentRuns.add(edit self, spell: Spell, documents_of: fn(Size) -> List<Text>) {
  from = spell.decision.on
  through = from.plus_days(spell.days - 1) else panic("a spell ends within its month")
  for person, finding in spell.decision.findings {
    for spelling in documents_of(person) {
      edit runs = @by_person[person].get_or_insert(name_key(spelling), [])
      if runs.last() is some(last) and days_between(last.through, from) == 1 {
        runs[runs.size - 1].through = through
      } else {
        document = runs.first()?.document else spelling
        runs.push(DocumentRun { name: finding.name, document, from, through })
      }
    }
  }
}

// Lists them by person, then by document, and then by date.
pub fn DocumentRuns.list(self) -> List<DocumentRun> {
  @by_person.flat_map(documents => documents.values().flat_map(runs => runs))
}
