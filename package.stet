stet 56 sha384:658c0ceddce032c2ec93ad0d6c2df790ca35b82e3f3ce2910de0543e517042ed50e513aa28f6096ac7d51be6bb79e9c1

// The sites that the page may load from or send to. It checks each address against this as it runs (stet doc NEEDS, Pages).
limits site
  may connect to self

  // Each change to the ledger, or to a host's mind, has one way in.
  only site/src/marsh/marsh may use site/src/marsh/commons.Commons.new
  only site/src/marsh/marsh may use site/src/rules/ledger.Ledger.exchange
  only site/src/marsh/marsh may use site/src/rules/ledger.Ledger.turn_year
  only site/src/marsh/commons may use site/src/rules/ledger.Ledger.new
  only site/src/marsh/commons may use site/src/rules/ledger.Ledger.lay
  only site/src/marsh/commons may use site/src/rules/ledger.Ledger.judge
  only site/src/marsh/nesting may use site/src/marsh/commons.Commons.judge
  only site/src/marsh/brood may use site/src/rules/ledger.Ledger.start_hatching
  only site/src/marsh/brood may use site/src/rules/ledger.Ledger.hatch_next
  only site/src/marsh/warbler may use site/src/rules/mind.Mind.new
  only site/src/marsh/warbler may use site/src/rules/mind.Mind.learn
  only site/src/marsh/warbler may use site/src/rules/mind.Mind.see_cuckoo
  only site/src/marsh/warbler may use site/src/rules/mind.Mind.calm_down
  only site/src/marsh/marsh may use site/src/rules/lineage.enter

  // Cards, lists and following only read the marsh.
  only site/src/page/hand may use site/src/page/stage.swap
  only site/src/page/undo_swap may use site/src/page/stage.undo_swap
  only site/src/page/easel may use site/src/page/stage.slip_in
  only site/src/page/frame may use site/src/page/stage.advance
  only site/src/page/frame may use site/src/page/stage.fly_decoy

ui site/
