// The likely pairs, which are the questions for reviewers.
import server/store
import ./catalog { Match }
import ./pair { Pair }
import ./words { Similarity }

pub data Question { similarity: Similarity }

pub type Questions { pub readonly pairs: store.Table<Pair, Question> = store.Table() }
pub Questions is store.Tables { may edit }

pub fn Questions.new() -> Questions { Questions {} }

pub fn Questions.add(edit self, record: Str, matches: [Match]) {
  for found in matches {
    pair = Pair.between(record, found.id) else panic("a record is only compared with earlier ones")
    @pairs.insert(pair, Question { similarity: found.similarity })
  }
}
