stet 55 sha384:26ddffcae810c9e652173bd82c143449b901fbec22662ef3d37be99e9c436ea6b13803723d2f2c6d0cbd96cded67af8a

// All that this program may access. If its code needs more, stet check says what to add.
limits src/main.stet
  may read $1
  // Pages are saved beside --out, in any folder, and no narrower limit can name them. The claims at
  // the top of src/main.stet do that job, for reading as well as writing and removing.
  may edit anything
  only src/storage may use files
  only src/main may use src/storage.stet
