a about above across after again against all almost along already also always am among an and
another any are around as at away back be because been before behind being below beneath beside
between beyond both but by can can't could did do does don't down each even ever every everything
for from had has have he her here hers him his how i i'm if in inside into is it its itself just
like may me might more most much must my never no nobody nor not nothing now of off on once one
only onto or other our out outside over own same she should so some someone something still such
than that the their them then there these they this those though through to too toward two under
until up upon us very was we were what when where which while who whose why will with within
without would yet you your
