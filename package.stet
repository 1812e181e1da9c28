stet 55 sha384:26ddffcae810c9e652173bd82c143449b901fbec22662ef3d37be99e9c436ea6b13803723d2f2c6d0cbd96cded67af8a

// All that this program may access. If its code needs more, stet check says what to add.
limits src/main.stet
  may run nothing

  // The truth, and the other dogs' minds, reach you only through the seat.
  only src/seat, src/mistakes, src/ending may use src/game.stet
  only src/seat may use src/ending.stet, src/brain.stet
  only src/session may use src/seat.stet
  only src/main may use src/session.stet
  only src/game may use src/mind.Mind.observe, src/mind.Mind.new
