stet 56 sha384:658c0ceddce032c2ec93ad0d6c2df790ca35b82e3f3ce2910de0543e517042ed50e513aa28f6096ac7d51be6bb79e9c1

// The sites that the page may load from or send to. It checks each address against this as it runs (stet doc NEEDS, Pages).
limits site
  may connect to self

  // A view could otherwise learn what's in the bottles by asking about a game that it made up.
  only site/src/session may use site/src/rules/sight.stet

  // Anything else could otherwise make a move that Undo never hears of.
  only site/src/moves may use site/src/saving/diary.change_game
  only site/src/saving/ may use site/src/saving/slots.stet

ui site/
