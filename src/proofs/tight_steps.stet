part of tight

// How a block's choices divide into those of its next step and those that come after it.

proof fn next_step(parsed: Parsed, done: Int) {
  require 0 <= done < parsed.steps.size

  spec step = parsed.steps[done]
  claim is_codable(parsed.block, step.at, step.distance, step.length)
  claim parsed.is_between_steps(step.at + step.length, done + 1)
  claim recent_after(parsed.steps[..done + 1]) == recent_after(parsed.steps[..done]).after(step)
  claim parsed.last_distance(done + 1) == step.distance
}

// A literal, after the bit that says it's one.
spec fn Parsed.literal_at(self, state: State) -> Coded {
  model = is_match_flag(state.model, state.history, state.at, false).model
  (before, byte) = (@block.get(state.at - 1) else 0, @block.get(state.at) else 0)
  if not ends_in_match(state.history) { return plain_literal(model, before, byte) }
  guessed_literal(
    model,
    before,
    @block.get(state.at - @last_distance(state.steps_done)) else 0,
    byte,
  )
}

proof fn starts_with_flag(parsed: Parsed, state: State) {
  require parsed.is_between_steps(state.at, state.steps_done), state.at < parsed.block.size

  spec at_match = state.at == parsed.match_at(state.steps_done)
  spec flag = is_match_flag(state.model, state.history, state.at, at_match)
  spec choices = parsed.choices_from(state)
  claim choices.first() == flag.choices[0]
  claim if not at_match {
    coded = parsed.literal_at(state)
    next = State {
      model: coded.model,
      history: followed_by(state.history, :literal),
      at: state.at + 1,
      steps_done: state.steps_done,
    }

    choices[1..] == coded.choices + parsed.choices_from(next)
  }

  claim if at_match {
    step = parsed.steps[state.steps_done]
    coded = match_fields(flag.model, state.history, step)
    next = State {
      model: coded.model,
      history: followed_by(state.history, step.kind()),
      at: state.at + step.length,
      steps_done: state.steps_done + 1,
    }

    step.is_in_range() and choices[1..] == coded.choices + parsed.choices_from(next)
  }
}
