# cartpatch
Installs and removes add-ons in a cartridge image.
