stet 56 sha384:658c0ceddce032c2ec93ad0d6c2df790ca35b82e3f3ce2910de0543e517042ed50e513aa28f6096ac7d51be6bb79e9c1

// The sites that the page may load from or send to. It checks each address against this as it runs (stet doc NEEDS, Pages).
limits site
  may connect to self

  // Only visit has the cave, and nothing else can work out where the grooves are.
  only site/src/visit may use site/src/rules/cave.Cave.new
  only site/src/rules/ may use site/src/rules/bestiary.sketch_of

  // Only the notebook leaves a cave, and only visit adds to its journal.
  only site/src/notebook may use site/src/saving.leave_cave
  only site/src/visit may use site/src/saving.change_tracing, site/src/saving.mark_read
  only site/src/visit may use site/src/saving.save_if_changed

  // Only saving reaches what's stored, and it saves by joining journals.
  only site/src/saving may use site/src/shelf.stet
  only site/src/shelf may use Storage

ui site/
