stet 55 sha384:26ddffcae810c9e652173bd82c143449b901fbec22662ef3d37be99e9c436ea6b13803723d2f2c6d0cbd96cded67af8a

// All that this program may access. If its code needs more, stet check says what to add.
limits src/main.stet
  // A link in the old term may lead anywhere, and is checked for student material.
  may read anything
  // The new term is drafted in the folder above NEW, which a limit has no way to name.
  may edit anything
  only src/links may use system.any_path
  only src/build may use FileControl.any_link_in
