# Lets the hero dash. This hooks the jump routine too, and shares it with jump.addon.
addon cat/dash 1

piece code
  e6 12 e6 12
  5c address(old)

hook old 0x0120 was 00 00 00 00 then 6b
  22 address(code)
