part of tight

// How a block's choices divide into those of its next step and those that come after it.

proof fn next_step(parsed: Parsed, done: Int) {
  require 0 <= done < parsed.steps.size

  spec step = parsed.steps[done]
  claim is_codable(parsed.block, step.at, step.distance, step.length)
  claim parsed.is_between_steps(step.at + step.length, done + 1)
  claim recent_after(parsed.steps[..done + 1]) == recent_after(parsed.steps[..done]).after(step)
  claim parsed.last_distance(done + 1) == step.distance
}

// A literal, after the bit that says it's one.
spec fn Parsed.literal_at(self, state: State) -> Coded {
  model = is_match_flag(state.model, state.history, state.at, false).model
  (before, byte) = (@block.get(state.at - 1) else 0, @block.get(state.at) else 0)
  if not ends_in_match(state.history) { return plain_literal(model, before, byte) }
  guessed_literal(
    model,
    before,
    @block.get(state.at - @last_distance(state.steps_done)) else 0,
    byte,
  )
}

// Whether a decoder has read the block's choices up to this state.
spec fn Parsed.is_reached(self, state: State, decoder: Decoder) -> Bool {
  @is_between_steps(state.at, state.steps_done) and decoder.expects(@choices_from(state))
}

// Whether it has then read the flag that says whether the next step is a match.
spec fn Parsed.is_past_flag(
  self,
  state: State,
  decoder: Decoder,
  model: Model,
  is_match: Bool,
) -> Bool {
  opaque
  @is_between_steps(state.at, state.steps_done)
    and state.at < @block.size
    and is_match == (state.at == @match_at(state.steps_done))
    and model == is_match_flag(state.model, state.history, state.at, is_match).model
    and @choices_from(state).size > 0
    and decoder.expects(@choices_from(state)[1..])
}

spec fn State.after_literal(self, model: Model) -> State {
  State { ..self, model, history: followed_by(@history, :literal), at: @at + 1 }
}

spec fn State.after_match(self, model: Model, step: Step) -> State {
  State {
    model,
    history: followed_by(@history, step.kind()),
    at: @at + step.length,
    steps_done: @steps_done + 1,
  }
}

// The prover applies these last three by itself, so the decoder needs no steps.

proof fn flag_comes_next(parsed: Parsed, state: State, decoder: Decoder) {
  about parsed.is_reached(state, decoder)

  require parsed.is_reached(state, decoder), state.at < parsed.block.size

  claim parsed.choices_from(state).first() == bit_choice(
    state.model.is_match[state.history][state.at % 4],
    state.at == parsed.match_at(state.steps_done),
  )
}

proof fn literal_comes_next(parsed: Parsed, state: State, decoder: Decoder, model: Model) {
  about parsed.is_past_flag(state, decoder, model, false)

  require parsed.is_past_flag(state, decoder, model, false)

  spec choices = parsed.choices_from(state)[1..]
  spec coded = parsed.literal_at(state)
  claim parsed.is_between_steps(state.at + 1, state.steps_done) and state.at < parsed.block.size
  claim model == is_match_flag(state.model, state.history, state.at, false).model
  claim is_next(decoder, choices, coded)
  claim choices[coded.choices.size..] == parsed.choices_from(state.after_literal(coded.model))
}

proof fn match_comes_next(parsed: Parsed, state: State, decoder: Decoder, model: Model) {
  about parsed.is_past_flag(state, decoder, model, true)

  require parsed.is_past_flag(state, decoder, model, true)

  claim 0 <= state.steps_done < parsed.steps.size

  spec step = parsed.steps[state.steps_done]
  spec choices = parsed.choices_from(state)[1..]
  spec coded = match_fields(model, state.history, step)
  claim step.at == state.at and step.is_in_range() and is_next(decoder, choices, coded)
  claim choices[coded.choices.size..] == parsed.choices_from(state.after_match(coded.model, step))
  claim is_match(parsed.block, step.at, step.distance, step.length)
  claim parsed.is_between_steps(step.at + step.length, state.steps_done + 1)
  claim recent_after(parsed.steps[..state.steps_done + 1])
    == recent_after(parsed.steps[..state.steps_done]).after(step)
  claim parsed.last_distance(state.steps_done + 1) == step.distance
}
