// The README's first example runs as it's shown. reveal.tests checks its second.
import ../session { Session }
import ./player { pricked_ears, reply_to }

test "fetching and burying a bone in week 5 goes as the README shows" {
  var session = Session(5)
  expect reply_to(edit session, ["go bench"])
    == ["You spot the soup bone (2) by the gate.", pricked_ears]
  expect reply_to(edit session, [""]) == ["You pick up the T-bone (3) at H6."]
  expect session.respond("bury h4").join("\n") == """
    You bury the T-bone at H4. You see nobody.
    Mabel comes into sight at C4.

        A  B  C  D  E  F  G  H  I  J  K  L  M  N  O
      +---------------------------------------------+
    1 |            ### .  .  +  .  .  . '''         | door  H1  nothing
    2 |   [=][=]   ### .  .  .  .  . #########      | bin   A5  not checked
    3 |   [=][=] .  .  . ''' .  .          ###      | gate  O4  soup bone (2)
    4 | .  . (M) .  .  .  . (@)######             ! | bench H6  nothing
    5 | +       ###### .  .  .  . ###   '''         |
    6 |         ### .  .  .  +  .  .          [=][=]| Mabel C4  IN SIGHT
    7 |   '''   ### .  .  .  . ''' .  .       [=][=]| Otto  O3  when last seen
    8 |          .  . [=][=] .  . #########         |
    9 |       . '''   [=][=] .  .          '''      | Your score: 3 points
      +---------------------------------------------+
    Monday: 24 turns, 5 digs left. You're at H4, empty-mouthed.
    """
  expect session.respond("notes") == ["You believe:", "  H4  Monday morning: your T-bone (3)."]
}
