title Old Town
start 22:00

# The truck
drive 15 mph
paint 5 mph
flush 8 min
refill 20 min
tank white 30 gal
tank yellow 35 gal

# Corners, in feet east and north of any point you like
corner A 0 1800
corner B 1100 1800
corner C 2200 1800
corner D 3300 1800
corner E 0 900
corner F 1100 900
corner G 2200 900
corner H 3300 900
corner I 0 0
corner J 1100 0
corner K 2200 0
corner L 3300 0
corner Yard -1100 0
yard Yard

# Streets: - is a two-way block, and > or < is a one-way block
street Elm St: A < B < C < D
street Main St: E - F - G - H
street Canal St: I > J > K > L
street 1st Ave: A - E - I
street 2nd Ave: B - F - J
street 3rd Ave: C - G - K
street 4th Ave: D - H - L
street Depot Rd: Yard - I

# Passes, in running order
pass Main center: yellow, E F G H, dry 25 min, 33 gal/mi
pass 2nd center: yellow, B F J, dry 25 min, 33 gal/mi
pass Main north edge: white, H G F E, dry 15 min, 16.5 gal/mi
pass Canal lane: white, I J K L, dry 15 min, 4.2 gal/mi
pass 3rd center: yellow, C G K, dry 25 min, 33 gal/mi
pass Elm lane: white, D C B A, dry 15 min, 4.2 gal/mi
pass Main south edge: white, E F G H, dry 15 min, 16.5 gal/mi
pass 1st center: yellow, I E A, dry 25 min, 33 gal/mi
pass Elm bike lane: white, D C B A, dry 20 min, 24.7 gal/mi
