stet 55 sha384:26ddffcae810c9e652173bd82c143449b901fbec22662ef3d37be99e9c436ea6b13803723d2f2c6d0cbd96cded67af8a

// All that this program may access. If its code needs more, stet check says what to add.
limits src/main.stet
  // Only the files on the command line are read. The starting folder is here because one of them
  // may be a link to elsewhere in it, which `args` doesn't cover in a folder that we save in.
  may read args, .
  may edit ./*.txt
