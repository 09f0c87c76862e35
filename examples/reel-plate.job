# The side plate of a fishing reel: a recess for the gears, a bore for the spindle, and two tapped
# holes. It takes about three minutes on a real mill.
stock 72 60 10 cell 0.5 clearance 15

home
offset x 36 y 30 z 10  # the middle of the top face

# The recess.
tool 1 diameter 10
spindle 8000
feed 200
coolant on
rapid x 9 y 0 z 2
cut z -4
cut x 7.794 y 4.5
cut x 4.5 y 7.794
cut x 0 y 9
cut x -4.5 y 7.794
cut x -7.794 y 4.5
cut x -9 y 0
cut x -7.794 y -4.5
cut x -4.5 y -7.794
cut x 0 y -9
cut x 4.5 y -7.794
cut x 7.794 y -4.5
cut x 9 y 0
cut x 14
cut x 12.934 y 5.358
cut x 9.899 y 9.899
cut x 5.358 y 12.934
cut x 0 y 14
cut x -5.358 y 12.934
cut x -9.899 y 9.899
cut x -12.934 y 5.358
cut x -14 y 0
cut x -12.934 y -5.358
cut x -9.899 y -9.899
cut x -5.358 y -12.934
cut x 0 y -14
cut x 5.358 y -12.934
cut x 9.899 y -9.899
cut x 12.934 y -5.358
cut x 14 y 0
cut x 19
cut x 18.353 y 4.918
cut x 16.454 y 9.5
cut x 13.435 y 13.435
cut x 9.5 y 16.454
cut x 4.918 y 18.353
cut x 0 y 19
cut x -4.918 y 18.353
cut x -9.5 y 16.454
cut x -13.435 y 13.435
cut x -16.454 y 9.5
cut x -18.353 y 4.918
cut x -19 y 0
cut x -18.353 y -4.918
cut x -16.454 y -9.5
cut x -13.435 y -13.435
cut x -9.5 y -16.454
cut x -4.918 y -18.353
cut x 0 y -19
cut x 4.918 y -18.353
cut x 9.5 y -16.454
cut x 13.435 y -13.435
cut x 16.454 y -9.5
cut x 18.353 y -4.918
cut x 19 y 0
rapid z 2

# The bore.
rapid x 0 y 0
feed 60
cut z -10.5
rapid z 2

# Pilot holes.
tool 2 diameter 3.3
length 0.15
spindle 3000
rapid x -30 y 0
cut z -8
rapid z 2
rapid x 30
cut z -8
rapid z 2

# M4 threads, at 0.7 mm a turn.
tool 3 diameter 4
feed 70
rapid x 30 y 0
unrepeatable tap-right
spindle 100
cut z -6
spindle -100
cut z 2
end
rapid x -30 y 0
unrepeatable tap-left
spindle 100
cut z -6
spindle -100
cut z 2
end

spindle 0
coolant off
home
