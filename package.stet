stet 56 sha384:658c0ceddce032c2ec93ad0d6c2df790ca35b82e3f3ce2910de0543e517042ed50e513aa28f6096ac7d51be6bb79e9c1

// The sites that the page may load from or send to. It checks each address against this as it runs (stet doc NEEDS, Pages).
limits site
  may connect to self

  // Only the writers post letters, and only a page's tick gives them a turn.
  only site/src/writers may use site/src/rules/post.Post.send
  only site/src/world may use site/src/writers.stet

  // Nothing else can write over what's kept.
  only site/src/album may use Storage

  // Only the switch and the picture know whether other mail is shown.
  only site/src/views/journey, site/src/frames may use site/src/sieve.stet

ui site/
