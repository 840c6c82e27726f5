# Lets the hero jump again in the air.
addon ann/double-jump 1

piece code bank 1
  bd offset(heights)  # Look up this jump's height.
  85 10
  5c address(old)     # Go on to whatever was there before.

piece heights bank 1 align 256
  08 07 06 04 02 00

# Call the new code from the game's jump routine.
hook old 0x0120 was 00 00 00 00 then 6b
  22 address(code)
