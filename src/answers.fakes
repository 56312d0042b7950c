// Replaces or removes an answer as no route does, so that a test can break the store's rules.
pub fn forge_answer(edit answers: Answers, id: Str, answer: Answer?) {
  if answer is some(forged) { answers.rows.put(id, forged) } else { answers.rows.remove(id) }
}
