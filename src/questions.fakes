// Replaces or removes a pair as no route does, so that a test can break the store's rules.
pub fn forge_question(edit questions: Questions, pair: Pair, question: Question?) {
  if question is some(forged) {
    questions.pairs.put(pair, forged)
  } else {
    questions.pairs.remove(pair)
  }
}
