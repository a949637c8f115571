# Six snakes under the limestone at Narcisse, Manitoba.
# A head names the first note. Then / rises, \ falls and - holds.
G//-\\\
  e\\\//
     d-///\\
      g\\-\//
          E///-\\
            g/\\\/
