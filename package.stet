stet 55 sha384:26ddffcae810c9e652173bd82c143449b901fbec22662ef3d37be99e9c436ea6b13803723d2f2c6d0cbd96cded67af8a

// All that this program may access. If its code needs more, stet check says what to add.
limits src/main.stet
  // A job's working folder counts as a read, and it can be anywhere.
  may read anything
  may edit $1
  may run anything
  only src/launch may use system.any_path
  only src/launch may use programs except Exec.standard_stream
  only src/backlog may use Exec.standard_stream
  only src/trees may use FileControl.any_link_in
