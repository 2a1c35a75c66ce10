spring comes in without knocking
even the mule smells the spring
blossoms settle in the soup
we sweep around the blossoms
a butterfly takes its time
the cherry gives all it has
a frog has the final word
somebody lets go the kite
a lark climbs its own thin song
the nest is lined with dog hair
the old plum tries once again
the seeds keep their own counsel
swallows stitch the street together
the thaw finds a hundred paths
a warbler starts, stops, and starts
the willow combs out its hair
summer has nowhere to be
a bee backs out, dusted gold
cicadas drill through the noon
a firefly changes its mind
the fan turns its head, and back
the lotus keeps its feet wet
peach juice runs to the elbow
a moth walks across the page
we count, and the thunder comes
autumn moves in, room by room
a pear drops, and no one looks
one cricket keeps the accounts
the deer lifts its head to hear
each dewdrop holds the whole yard
the geese go over, talking
the wheat leans all the one way
the maple spends its last red
the moon lets itself in late
we leave the moon to the cat
a chestnut splits its green coat
the scarecrow has heard it all
winter pulls up its own chair
frost has signed every window
we edge our chairs to the stove
an icicle lets go at last
the owl keeps its own hours
the quilt smells of cedar still
the wind tries on her new scarf
snow fills in what we have said
it begins to snow again
the clouds go on without us
morning finds us still talking
evening takes the colors in
the fog gives back one lamppost
the night is wider than sleep
the rain says it all again
someone runs in from the rain
nobody claims the rainbow
my shadow gets there before me
the quiet takes the spare room
the sky forgets what it held
the stars come out, one by one
the sun finds the one bald head
the wind reads ahead of me
the mountain does not look up
the pines pass the rumor on
the woods close up behind us
a hare thinks better of it
a monk yawns behind his broom
a sail grows small, then smaller
the boat nudges at its post
minnows scatter and rejoin
a gull stands on the mayor's head
the heron outwaits us all
the lake takes it all in stride
the river carries the news
the sea keeps changing its mind
sand pours out of both my shoes
the farmer straightens his back
weeds have inherited all
the goat eats the evidence
the hedge has grown past forgiving
an ant carries off the crumb
I sleep on your side of the bed
the cat pretends not to know
the clock clears its throat to strike
someone has left the gate open
the old house shifts in its sleep
we set out one bowl too many
the mirror has aged again
the tea goes cold in the cup
a curtain moves, then is still
the baker is up already
the whole village knows by now
a coin rolls under the stall
someone is humming at his desk
the radio talks to no one
we part where the bridge begins
the path goes on by itself
two sets of footprints, then one
the bus takes one leaf aboard
the bell goes on in the bones
a wren has plenty to say
the ink runs out at your name
the baby laughs at nothing
I find last year in a pocket
the crows adjourn their meeting
the dog still waits at the door
I was younger in the dream
we feed the fire one more stick
a daisy splits the pavement
the neighbor brings back the ladder
my mother calls us all in
someone has weeded the grave
one candle lights another
a leaf takes the long way down
your postcard comes a year late
the bride kicks off both her shoes
the moss is in no hurry
we sing the half that we know
the smoke leans the way you went
the spider starts over again
I add one stone to the pile
she blames the onions for her tears
the birch puts on one more ring
a puddle holds it a while
we pour the wine, and say less
the cold comes up through the floor
the light stays a little longer
your hand finds mine without looking
the washing flaps us goodbye
we each remember it wrong
the teacher wipes the board clean
I am good at being alone
an echo has second thoughts
