the first mild evening of spring
spring mud on the temple steps
blossoms blown into the lane
one late blossom, out of reach
a butterfly, half awake
cherry twigs in a jam jar
frogs tuning up in the ditch
a kite tugging at its string
a lark, too high to be seen
three blue eggs under the eaves
scent of plum over the wall
seedlings leaning on the pane
swallows back above the shop
the drip and tick of the thaw
a warbler's unfinished phrase
green willows at the landing
the long slack end of summer
bees drunk in the rosemary
one cicada, then them all
fireflies under the bridge
too hot even to quarrel
a lotus, not quite open
a melon cooling in the stream
moths knocking at the lantern
thunder, a long way away
autumn in the empty school
windfall apples in the grass
a cricket behind the jars
a deer calling from the ridge
dew beading along a wire
wild geese, very far and high
the last of the barley in
maples reddening by turns
the moon caught in a bucket
a thin moon, up before time
mushrooms where the old fence stood
a scarecrow in father's hat
the shortest day of winter
first frost on the cabbages
the stove ticking as it cools
thin ice on the horse's trough
an owl asking the same thing
cold feet under the patched quilt
one red mitten on the gate
snow on snow, and no one by
the blue of untrodden snow
one cloud with nowhere to be
dawn, the color of weak tea
dusk gathering in corners
mist where the mountain should be
the deepest part of the night
rain on a borrowed umbrella
three days of the same soft rain
one foot of a rainbow left
long shadows on the way home
the hush after the guests go
so much sky for one small town
more stars than the roof can hold
a square of sun on the floor
the wind trying every door
beyond the hills, other hills
a pine bent by its long life
deep in the unswept forest
a fox, gone before the word
incense at a wayside shrine
the last ferry pulling out
a boat tied with fraying rope
an old carp, slowly turning
gulls above the fish market
a heron up to its knees
the pond without a wrinkle
where the two rivers marry
the tide a long way from shore
a pocketful of small shells
the far corner of the field
the sweet smell of new-cut hay
the old mare, unharnessed now
a garden left to itself
a snail halfway up the step
the cool side of the pillow
the cat in the best armchair
a clock ten minutes behind
the key still under the mat
a house with its shutters closed
soup for one, the pot too big
a photograph, foxed and curled
the kettle's first small murmur
one lit window up the hill
warm bread carried through the streets
the city shaking itself
market stalls half taken down
last one left in the office
a phone ringing down the hall
halfway across the rope bridge
a road with no one on it
new boots, and a blistered heel
the slow train, stopping again
a bell from across the lake
sparrows bathing in the dust
a ticket marking the page
a child counting to a hundred
a coat still shaped like its owner
one crow on the weathervane
a dog tied outside the shop
the loose end of a long dream
embers under the gray ash
poppies in a cracked blue jug
an old friend, come unannounced
grandmother's tin of buttons
a grave with the name worn off
a lantern passed hand to hand
one leaf circling the drain
a letter, stamped but not sent
two lovers, late for something
moss in the stone lion's mouth
someone practicing the flute
smoke from a single chimney
a web mended overnight
a stone worn smooth by sitters
after the goodbyes are said
an oak older than the church
well water, cold on the wrists
the last inch of the good wine
a chill in the unused room
a line of light under the door
hands that know the knot by feel
laundry cracking in the breeze
a tune I half remember
the playground, just after three
alone with the dripping tap
voices from the other bank
