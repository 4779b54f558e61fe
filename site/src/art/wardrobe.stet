// The shoes and suitcases. Each is drawn exactly as large as the rules take it to be.
import ./sprite { Sprite }

// These are right shoes. An X takes the side's color, and a left shoe is flipped.
pub const shoes = [brogue, sneaker, boot, platform]

const brogue = Sprite("""
  kkkkkkkkkkkk.kkkkkk...
  kXXXXXXXXckXkXXXXXXkk.
  kXXXXXXXXXckXXXccXXXXk
  kXXXXXXXXXXXXkXXXcXXXk
  kXXXXXXXXXXXkXXXXXXXXk
  kXXXXXXXXXXXkXXXXXXXXk
  kXXXXXXXXXXXkXXXXXXXXk
  kkkkkkkkkkkkkkkkkkkkkk
  kttttk..kttttttttttttk
  kkkkkk...kkkkkkkkkkkk.
  """)

const sneaker = Sprite("""
  kkkkkkkkkkkkkkkkk.....
  kXXXXXXXXcXcXcXXXkkk..
  kXXccXXXXcXcXcXXkccck.
  kXXccXXXXXXXXXXkccccck
  kXXXXXXXXXXXXXXkccccck
  kXXXXXXXXXXXXXXXXXXXXk
  kXXXXXXXXXXXXXXXXXXXXk
  kcccccccccccccccccccck
  kcccccccccccccccccccck
  .kkkkkkkkkkkkkkkkkkkk.
  """)

const boot = Sprite("""
  kkkkkkkkkkkkkkkkkkk...
  kXXXkkkXXXXXXXXXXXXkk.
  kXXXkkkXXXXXXXXcccXXXk
  kXXXXkXXXXXXXXXXXXcXXk
  kXXXXXXXXXXXXXXXXXXXXk
  kXXXXXXXXXXXXXXXXXXXXk
  kXXXXXXXXXXXXXXXXXXXXk
  kXXXXXXXXXXXXXXXXXXXXk
  kkkkkkkkkkkkkkkkkkkkkk
  kk.kk.k...kk.kk.kk.kk.
  """)

const platform = Sprite("""
  kkkkkkkkkkkkkkkkk.....
  kXXXXXXXXXXXcccXXkkk..
  kXXXXXXXXXXXckcXXXXXk.
  kXXXXXXXXXXXcccXXXXXXk
  kXXXXkkXXXXXXXXXXXXXXk
  kXXXk..kXXXXXXXXXXXXXk
  kXXXk...kXXXXXXXXXXXXk
  kXXXk...kkkkkkkkkkkkkk
  kXXXk...kXXXXXXXXXXXXk
  kkkkk...kkkkkkkkkkkkkk
  """)

// The handle is above the case, and the coin passes it.
pub const briefcase = Sprite("""
  ......kkkkkkkk......
  ......k......k......
  kkkkkkkkkkkkkkkkkkkk
  kXXXXXXXXXXXXXXXXXXk
  kXXXXXXXXXXXXXXXXXXk
  kXXXccXXXXXXXXccXXXk
  kkkkcckkkkkkkkcckkkk
  kXXXccXXXXXXXXccXXXk
  kXXXkkXXXXXXXXkkXXXk
  kXXXXXXXXXXXXXXXXXXk
  kXXXXXXXXXXXXXXXXXXk
  kXXXXXXXXXXXXXXXXXXk
  kXXXXXXXXXXXXXXXXXXk
  kkkXXXXXXXXXXXXXXkkk
  kckXXXXXXXXXXXXXXkck
  kkkkkkkkkkkkkkkkkkkk
  """)

pub const trolley = Sprite("""
  ....kkkkkkkk....
  ....k......k....
  .kkkkkkkkkkkkkk.
  kXXXXXXXXXXXXXXk
  kXXXXXXXXXXXXXXk
  kXXsXXsXXsXXsXXk
  kXXsXXsXXsXXsXXk
  kXXsXXsXkkkkkXXk
  kXXsXXsXktctkXXk
  kXXsXXsXktttkXXk
  kXXsXXsXkkkkkXXk
  kXXsXXsXXsXXsXXk
  kXXsXXsXXsXXsXXk
  kXXsXXsXXsXXsXXk
  kXdddXsXXsXXsXXk
  kXdcdXsXXsXXsXXk
  kXdddXsXXsXXsXXk
  kXXsXXsXXsXXsXXk
  kXXXXXXXXXXXXXXk
  kXXXXXXXXXXXXXXk
  kkkkkkkkkkkkkkkk
  .kdk........kdk.
  .kdk........kdk.
  .kkk........kkk.
  """)
