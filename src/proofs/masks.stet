// What follows from each result's mask being the union of its sources'.
part of machine

// A guess is only in the masks of later instructions, which have all the guesses that it rests on.
proof fn Core.guess_flows_forward(self, load: Int, id: Int) {
  require @is_sound(), @window.oldest <= load < @window.next, id < @window.next
  decreases max(id - @window.oldest + 1, 0)
  claim if @mask_of(id) & @work(load).own_guess != 0 {
    load <= id and @mask_of(load) & ~@mask_of(id) == 0
  }

  if id >= @window.oldest and id != load {
    work = @work(id)
    prove @has_exact_mask(id)

    // The bit isn't this instruction's own, so it came from one of its sources.
    prove work.own_guess & @work(load).own_guess == 0
    if not work.is_waiting {
      @guess_flows_forward(load, work.a_producer)
      @guess_flows_forward(load, work.b_producer)
      @guess_flows_forward(load, work.feeder)
      if @compared_mask(id) & @work(load).own_guess != 0 {
        store = @store_passing_on(@work(load).own_guess, id, id)
        @compared_guess_has_source(@work(load).own_guess, id, id)
        @compared_guesses_are_kept(store, id, id)
        @look_at(store)
        @guess_flows_forward(load, @work(store).b_producer)
        subsets_chain(@mask_of(load), @mask_of(@work(store).b_producer), @compared_mask(id), 0)
      }

      union_flows(
        work.own_guess,
        @mask_of(work.feeder),
        @mask_of(work.a_producer),
        @mask_of(work.b_producer),
        @compared_mask(id),
        @work(load).own_guess,
        @mask_of(load),
      )
    }
  }
}

// The masks find just the instructions that really rest on a guess.
proof fn Core.masks_are_truthful(self, id: Int, load: Int) {
  require @is_sound(), @has_started(load), @work(load).own_guess != 0, id < @window.next
  decreases max(id - @window.oldest + 1, 0)
  claim @rests_on(id, load) == (id >= @window.oldest and @has_used(id, load))

  unfold @rests_on(id, load)
  @guess_flows_forward(load, id)
  if id > load {
    work = @work(id)
    @look_at(id)
    prove work.own_guess & @work(load).own_guess == 0
        and @mask_of(load) & @work(load).own_guess != 0 by {
      unfold @work(id)
      unfold @work(load)
    }

    if not work.is_waiting {
      @masks_are_truthful(work.a_producer, load)
      @masks_are_truthful(work.b_producer, load)
      @masks_are_truthful(work.feeder, load)
      @compared_guess_has_source(@work(load).own_guess, id, id)
      prove every store in @window.oldest..id {
        source = @work(store).b_producer
        bit = @work(load).own_guess
        if @has_spared(store, id) {
          source < id
            and (source == load or @rests_on(source, load)) == (@mask_of(source) & bit != 0)
            and (@mask_of(source) & bit == 0 or @compared_mask(id) & bit != 0)
        }
      } by {
        if @has_spared(store, id) {
          @look_at(store)
          @masks_are_truthful(@work(store).b_producer, load)
          @compared_guesses_are_kept(store, id, id)
          subsets_chain(
            0,
            @mask_of(@work(store).b_producer),
            @compared_mask(id),
            @work(load).own_guess,
          )
        }
      }

      union_flows(
        work.own_guess,
        @mask_of(work.feeder),
        @mask_of(work.a_producer),
        @mask_of(work.b_producer),
        @compared_mask(id),
        @work(load).own_guess,
        0,
      )
    }
  }
}

proof fn Core.sources_are_untouched(self, id: Int, load: Int) {
  spec work = @work(id)

  require @is_sound(), @has_started(id), @has_started(load), not @has_used(id, load)
  require @work(load).own_guess != 0

  claim @is_untouched(work.feeder, load),
    @is_untouched(work.a_producer, load),
    @is_untouched(work.b_producer, load)
  claim every store in @window.oldest..id {
    if @has_spared(store, id) { @is_untouched(@work(store).b_producer, load) }
  } by {
    if @has_spared(store, id) {
      @look_at(store)
      @compared_guesses_are_kept(store, id, id)
      @guess_flows_forward(load, @work(store).b_producer)
      subsets_chain(0, @mask_of(@work(store).b_producer), @compared_mask(id), @work(load).own_guess)
    }
  }

  prove @mask_of(load) & @work(load).own_guess != 0
  @guess_flows_forward(load, work.feeder)
  @guess_flows_forward(load, work.a_producer)
  @guess_flows_forward(load, work.b_producer)
  union_flows(
    work.own_guess,
    @mask_of(work.feeder),
    @mask_of(work.a_producer),
    @mask_of(work.b_producer),
    @compared_mask(id),
    @work(load).own_guess,
    0,
  )
}

spec fn Core.is_untouched(self, id: Int, load: Int) -> Bool {
  id < @window.oldest or (id != load and not @has_used(id, load))
}

spec fn Core.id_in(self, slot: Int) -> Int { @window.oldest + spec_slot_of(slot - @window.oldest) }

proof fn Core.guess_is_followed(self, load: window.Slot, user: window.Slot) {
  spec masks = @guesses.masks

  require @is_sound(), masks[user] & @guesses.own[load] != 0

  claim @id_in(load) <= @id_in(user) < @window.next and masks[load] & ~masks[user] == 0

  @look_at(@id_in(load))
  @look_at(@id_in(user))
  prove @work(@id_in(load)).own_guess == @guesses.own[load]
    and @work(@id_in(load)).mask == masks[load]

  prove @work(@id_in(user)).mask == masks[user]
  @guess_flows_forward(@id_in(load), @id_in(user))
}

// Dropping the guesses of all later work, or of a guess's users, disturbs nothing else.
proof fn Core.younger_are_self_contained(self, last: Int, slots: Slots) {
  require @is_sound()
  require every id in @window.oldest..@window.oldest + slot_count {
    has(slots, id) == (last < id < @window.next)
  }

  claim @guesses.is_self_contained(slots)

  prove every load in 0..slot_count {
    every user in 0..slot_count {
      if has(slots, load) and @guesses.masks[user] & @guesses.own[load] != 0 { has(slots, user) }
    }
  } by {
    @guess_is_followed(load, user)
    prove has(slots, @id_in(load))
    prove has(slots, @id_in(user))
  }
}

proof fn Core.users_are_self_contained(self, guess: Int, users: Slots) {
  spec bit = @guesses.own[spec_slot_of(guess)]

  require @is_sound(), @has_started(guess)
  require every slot in 0..slot_count {
    has(users, slot) == (slot != spec_slot_of(guess) and @guesses.masks[slot] & bit != 0)
  }

  claim @guesses.is_self_contained(users)
  claim every id in @window.oldest..@window.oldest + slot_count {
    has(users, id) == @has_used(id, guess) and (not has(users, id) or guess < id < @window.next)
  }

  prove every load in 0..slot_count {
    every user in 0..slot_count {
      if has(users, load) and @guesses.masks[user] & @guesses.own[load] != 0 { has(users, user) }
    }
  } by {
    @guess_is_followed(load, user)
    @guess_is_followed(spec_slot_of(guess), load)
    union_flows(@guesses.masks[user], @guesses.masks[load], 0, 0, 0, bit, 0)
  }

  prove every id in @window.oldest..@window.oldest + slot_count {
    has(users, id) == @has_used(id, guess) and (not has(users, id) or guess < id < @window.next)
  } by {
    unfold @work(id)
    unfold @work(guess)
    prove has(users, id) == has(users, spec_slot_of(id))
    if has(users, id) { @guess_is_followed(spec_slot_of(guess), spec_slot_of(id)) }
  }
}

proof fn union_flows(own: Mask, a: Mask, b: Mask, c: Mask, d: Mask, bit: Mask, some_of: Mask) {
  spec all = own | a | b | c | d
  claim (all & bit != 0)
    == (own & bit != 0 or a & bit != 0 or b & bit != 0 or c & bit != 0 or d & bit != 0)
  claim if some_of & ~a == 0 or some_of & ~b == 0 or some_of & ~c == 0 or some_of & ~d == 0 {
    some_of & ~all == 0
  }
}

proof fn union_clears(own: Mask, a: Mask, b: Mask, c: Mask, d: Mask, bit: Mask) {
  claim (own | a | b | c | d) & ~bit
    == (own & ~bit) | (a & ~bit) | (b & ~bit) | (c & ~bit) | (d & ~bit)
  claim if own & bit == 0 { own & ~bit == own }
}

proof fn subsets_chain(inner: Mask, middle: Mask, outer: Mask, bit: Mask) {
  require middle & ~outer == 0
  claim if inner & ~middle == 0 { inner & ~outer == 0 }
  claim if middle & bit != 0 { outer & bit != 0 }
}
