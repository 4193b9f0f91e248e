stet 55 sha384:26ddffcae810c9e652173bd82c143449b901fbec22662ef3d37be99e9c436ea6b13803723d2f2c6d0cbd96cded67af8a

// All that this program may access. If its code needs more, stet check says what to add.
limits src/main.stet
  // No limit can name the ".old" file beside --out, or the folder that they're in. So it's the
  // claims in src/main.stet and its part src/out_file.stet that keep the program from reading or
  // changing any other file.
  may edit anything
  only src/main may use files
