// Claims about several actions in a row. The game never calls these functions. A claim can't take
// an action itself, so each of them takes some on a copy of any game, and claims what comes of it.
part of app

// Clears the tunnel, lays another and presses Enter, which is all that a player does to win.
pub fn any_solution_goes_on(before: App, tunnel: [Direction]) -> App {
  // Whatever the player did before, any tunnel that works gets them out of this trench, and they
  // never lose a level by it.
  claim if restores_layers(before.attempt.trench, tunnel) {
    result.level > before.level or (result.level == last_level and result.seed != before.seed)
  }

  spec muddled = before.attempt.trench.muddled
  var app = before
  app.clear()
  for done, direction in tunnel {
    invariant is_same_puzzle(app, before) and app.attempt.tunnel.size <= done
    invariant if restores_layers(before.attempt.trench, tunnel) {
      followed(muddled, app.attempt.tunnel) == followed(muddled, tunnel[..done])
    }

    proof route.routes_join(muddled, tunnel[..done + 1], tunnel[done + 1..])
    app.extend(direction)
  }

  app.advance()
  app
}

// The actions that `take_back` can undo.
pub type Slip = clear | replace_trench | give_hint

// Makes a slip, and takes it straight back.
pub fn taking_back_undoes_a_slip(before: App, slip: Slip) -> App {
  spec counts = match slip {
    :clear => not before.attempt.tunnel.is_empty()
    :replace_trench => true
    :give_hint => before.hints() < before.attempt.trench.limit()
  }

  // The player has just the trench, tunnel, paw prints, stars and bookmarks that they had.
  claim if counts {
    result.level == before.level and result.seed == before.seed and result.attempt == before.attempt
  }

  claim if counts {
    every id: TrenchId {
      result.notebook.entry(id).hints == before.notebook.entry(id).hints
        and result.notebook.entry(id).stars == before.notebook.entry(id).stars
    }
  }

  claim if counts {
    is_marked(result.notebook, before.notebook, before.level, before.bookmark())
  }

  // A look at a paw print is never free, and no other slip costs stars.
  claim if counts {
    result.was_hinted() == (before.was_hinted() or slip is :give_hint)
  }

  var app = before
  match slip {
    :clear => app.clear()
    :replace_trench => app.replace_trench()
    :give_hint => app.give_hint()
  }

  app.take_back()
  app
}
