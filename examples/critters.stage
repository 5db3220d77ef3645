# The Pizza Critters: a bear on drums, a wolf on guitar, a gator at the piano and a hen who sings.

air tank 6000ml compressor 550ml/s

#    name          rest     out
limb bear.snare    raised   struck    out  70ms  back  90ms  hose 20ms  air  25ml
limb bear.cymbal   raised   struck    out 110ms  back 130ms  hose 20ms  air  35ml
limb bear.kick     up       down      out  60ms  back  80ms  hose 10ms  air  20ml
limb bear.head     level    bowed     out 300ms  back 350ms  hose 30ms  air  60ml
limb bear.lids     open     shut      out  50ms  back  60ms  hose 30ms  air   2ml
limb bear.eyes     ahead    aside     out 120ms  back 120ms  hose 30ms  air   3ml

limb wolf.strum    up       down      out  80ms  back  90ms  hose 30ms  air  25ml
limb wolf.guitar   low      high      out 400ms  back 450ms  hose 30ms  air 120ml
limb wolf.head     level    back      out 250ms  back 280ms  hose 40ms  air  50ml
limb wolf.jaw      shut     open      out  40ms  back  50ms  hose 40ms  air   6ml
limb wolf.lids     open     shut      out  50ms  back  60ms  hose 40ms  air   2ml
limb wolf.eyes     ahead    aside     out 120ms  back 120ms  hose 40ms  air   3ml

limb gator.left    up       down      out  70ms  back  80ms  hose 40ms  air  15ml
limb gator.right   up       down      out  60ms  back  70ms  hose 40ms  air  15ml
limb gator.body    upright  leaning   out 450ms  back 500ms  hose 40ms  air 150ml
limb gator.tail    still    swung     out 300ms  back 300ms  hose 50ms  air  70ml
limb gator.lids    open     shut      out  80ms  back  90ms  hose 50ms  air   2ml
limb gator.eyes    ahead    aside     out 150ms  back 150ms  hose 50ms  air   3ml

limb hen.beak      shut     open      out  30ms  back  40ms  hose 20ms  air   4ml
limb hen.mic       near     away      out 200ms  back 220ms  hose 20ms  air  30ml
limb hen.wings     folded   spread    out 150ms  back 170ms  hose 20ms  air  45ml
limb hen.head      ahead    turned    out 180ms  back 180ms  hose 20ms  air  20ml
limb hen.lids      open     shut      out  40ms  back  50ms  hose 20ms  air   1ml

clash bear.head bowed     bear.cymbal struck    # His stick would hit his snout.
clash wolf.guitar high    wolf.head level       # He throws his head back to raise the guitar.
clash wolf.guitar high    hen.wings spread      # They stand side by side.
clash gator.tail swung    gator.body upright    # His tail only clears the stool when he leans.
clash hen.wings spread    hen.mic near          # The microphone swings away first.
clash hen.head turned     hen.wings spread

idle bear.lids   every 4s  hold   60ms
idle bear.eyes   every 9s  hold 1200ms
idle wolf.lids   every 5s  hold   60ms
idle wolf.eyes   every 7s  hold  900ms
idle gator.lids  every 8s  hold  300ms
idle gator.eyes  every 12s hold 2000ms
idle hen.lids    every 3s  hold   40ms
idle hen.head    every 6s  hold  700ms
