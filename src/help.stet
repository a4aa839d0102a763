// The rules and the commands, as the player is told them at the start and by `help`.
import ./game { Role }
import ./town_map

const rules = """
  Each night, people take up a version if enough of their friends believe it.
  A friend who holds its correction cancels out one who believes it. Anyone who
  already believes in the geese needs only one friend to sell them more geese.
  Corrections never spread by themselves. They arrive at noon the next day, and
  answer only the version they name: "not 3" won't cure a believer in 4.
  People hold one thing at a time, so a new correction or a new version pushes
  out the old correction.
  """

fn briefing(role: Role) -> Text {
  match role {
    :gossip => """
      You are the Gossip, with {role.visits_per_day} visits each morning.
        tell NAME... [GEESE]
                            have a believing friend tell NAME now. You count as one
                            more friend
        embellish NAME...   start a new version with a believer
      """
    :clerk => """
      You are the Clerk, with {role.visits_per_day} visits each afternoon.
        correct NAME... GEESE [via NAME]
                            send a correction, to cure NAME or forewarn them. They
                            must trust you (*), or have a friend who holds the same
                            correction. Add "via NAME" to choose the messenger
      """
  }
}

const free_commands = """
  NAME... is one name or more, separated by spaces. Each is a visit, in the
  order typed. If any of them can't be made, none is.
  A first letter will do for a name. These don't use a visit:
    moves               list the visits you could make
    forecast            see how the story would spread if nobody interfered
    who NAME            see what NAME believes, and who told them
    hint                ask what the computer would do
    end                 end your turn early
    map, help, quit
  """

const rehearsal_commands = """
  Rehearse a plan for free, playing both sides. A STEP is a visit, or end:
    try [STEP]          start a new rehearsal from the real game, and take STEP
    back                take back the last step that you rehearsed
    keep                take this turn's steps for real, and discard the rest
    drop                discard the rehearsal, and return to the real game
  """

pub fn for_role(role: Role) -> Text {
  "{rules}\n\n{briefing(role)}\n{free_commands}\n{rehearsal_commands}\n\n{town_map.legend}"
}
