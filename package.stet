stet 55 sha384:26ddffcae810c9e652173bd82c143449b901fbec22662ef3d37be99e9c436ea6b13803723d2f2c6d0cbd96cded67af8a

// All that this program may access. If its code needs more, stet check says what to add.
limits src/main.stet
  // The rotated logs lie beside the one that's named, and the site may be a link that a release
  // points somewhere new.
  may read anything
  may edit $--state
  // A guess can be shown to a person, but can't reach the redirect table.
  only src/report may use src/guesses.stet
  only src/main may use src/report.stet
  // A decision comes only from an editor's command.
  only src/orders may use src/site.Site.send, src/site.Site.dismiss, src/site.Site.undo
  only src/watcher may use src/orders.carry_out
  only src/main may use src/inbox.submit
