// Tells the player why a visit can't be made.
import ./advice { tally }
import ./game { Game, Refusal }
import ./narration { messenger_name }
import ./post { Correction }
import ./prose { names, wrap }
import ./request { Refused, VisitRequest }

pub fn explain(game: Game, refusal: Refusal) -> Text {
  wrap(match refusal {
    :wrong_role => "That's not a job for the {game.turn.title}."
    :no_visits_left => "You have no visits left today."
    :not_invented(version) => "Nobody has said anything about {version.geese} geese. Yet."
    :not_open(who) => if game.belief(who) is :believes(version) {
      "{who.title} already believes in {version.geese} geese, and will only listen to more."
    } else {
      "{who.title} has had the correction to that version. Another one might work."
    }
    :too_few_voices(who, version) =>
      "A nudge isn't enough for {who.title}. {tally(game, who, version)} "
        + "You add one, but a friend has to do the telling."
    :not_a_believer(who) => "{who.title} doesn't believe in any geese. Start with someone who does."
    :no_embellishments_left => "No more geese will fit in the coat."
    :knows_already(who) => "{who.title} already holds that correction."
    :already_sent(who) => "That correction is already on its way to {who.title}."
    :untrusted_messenger(sent) =>
      "{sent.listener.title} doesn't trust {messenger_name(sent.messenger)}. "
        + messenger_advice(game, sent)
    :unwilling_messenger(sent) => "{messenger_name(sent.messenger)} doesn't hold that correction. "
      + messenger_advice(game, sent)
  })
}

// The reason is the one that holds after the request's earlier visits, which weren't really made.
// So it supposes them, unless the visit alone would be refused in the very same words.
pub fn explain_request(game: Game, request: VisitRequest, refused: Refused) -> Text {
  reason = explain(refused.trial, refused.reason)
  if request.residents.size == 1 { return reason }
  if refused.reason == :no_visits_left {
    left = game.visits_left().with_noun("visit", "visits")
    return "You have only {left} left today, so none of these was made."
  }

  reply = "{reason}\nThat rules out the visit to {refused.who.title}, so none of these was made."
  alone = game.refusal(request.errand.visit_to(refused.who, game))
  if alone is some(refusal) and explain(game, refusal) == reason { return reply }
  "Suppose you had just visited {names(refused.earlier)}.\n{reply}"
}

// Names the messenger whom `correct` would pick, or says how to get one if there's nobody.
fn messenger_advice(game: Game, sent: Correction) -> Text {
  if game.best_messenger(sent.listener, sent.version) is some(best) {
    name = messenger_name(best.messenger)
    is_lost = best.prospect == :messenger_turned
    return if is_lost { "{name} could carry it, but it would get lost." } else { "Try {name}." }
  }

  friends = names(game.town.character(sent.listener).friends)
  "First get \"not {sent.version.geese}\" to one of {friends}."
}
