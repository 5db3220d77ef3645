# A birthday number for the Pizza Critters. An x lands on its step, and each - holds it for another.
# The kicks and snares are accents (X), and the tail wags are ornaments (o).

part count-off 1/beat
  bear.snare    X X X X

part verse 4/beat
  bear.kick     X... .... X... ....  |  X... .... X.X. ....
  bear.snare    .... X... .... X...  |  .... X... .... X...
  wolf.strum    x... x.x. x... x.x.  |  x... x.x. x... x...
  gator.left    x... .... x... ....  |  x... .... x... ....
  gator.right   ..x. ..x. ..x. ..x.  |  ..x. ..x. ..x. ....
  hen.beak      x.x. x-.. x-.. x-..  |  x--- --.. .... ....

part chorus 4/beat
  bear.kick     X... X... X... X...  |  X... X... X... X...
  bear.snare    .... X... .... X...  |  .... X... .... X.X.
  bear.cymbal   x... .... x... ....  |  x... .... x... ....
  wolf.strum    x.x. x.x. x.x. x.x.  |  x.x. x.x. x... ....
  wolf.jaw      x-.. x-.. x--- --..  |  x-.. x-.. x--- ....
  gator.left    x... x... x... x...  |  x... x... x... x...
  gator.right   ..x. ..x. ..x. ..x.  |  ..x. ..x. ..x. ..x.
  gator.tail    .... o... .... ....  |  .... o... .... ....
  hen.beak      x-.. x-.. x--- --..  |  x-.. x-.. x--- ....
  hen.wings     .... .... x--- ....  |  .... .... x--- ....

part solo 4/beat
  bear.kick     X... .... X... ....  |  X... .... X... ....
  wolf.guitar   .... x--- ---- ----  |  ---- ---- .... ....
  wolf.strum    x.x. x.x. x.x. x.x.  |  x.x. x.x. x--- ....
  wolf.jaw      .... .... x--- ----  |  ---- .... .... ....

part bow 1/beat
  bear.cymbal   x . . . . . . .
  bear.head     . . x - - - . .
  gator.body    . . x - - - . .
  hen.wings     . . x - - - . .
  wolf.head     . . x - - - . .

play 104bpm count-off verse*2 chorus solo chorus*2 bow
pause 10s
