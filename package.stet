stet 55 sha384:26ddffcae810c9e652173bd82c143449b901fbec22662ef3d37be99e9c436ea6b13803723d2f2c6d0cbd96cded67af8a

// All that this program may access. If its code needs more, stet check says what to add.
limits src/main.stet
  may edit $--desk, $REVIEW_DESK, $--into
  // The folder that add-packet copies is only read, even when it's compared with the desk's path.
  // The way to the desk can lead anywhere, and no narrower line allows a look at its owners and
  // modes. Only src/way can name a path that the command didn't, and it claims to do no more.
  may read anything
  only src/way may use system.any_path
  may listen on $--desk/socket, $REVIEW_DESK/socket
  may connect to $--desk/socket, $REVIEW_DESK/socket
  only src/service may use Sockets.set_permissions
  // Only the desk opens its own files, and only it and a delivery write any.
  only src/desk may use io.Folder.open_to_edit, io.Folder.open_to_read, io.Folder.open
  only src/desk, src/bundle may use files except files.read
  // A path may come to lead to another desk, so no file is opened, saved or locked by one.
  nobody may use io.open, io.read, io.save, io.save_new, io.save_with, io.lock
