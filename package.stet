stet 55 sha384:26ddffcae810c9e652173bd82c143449b901fbec22662ef3d37be99e9c436ea6b13803723d2f2c6d0cbd96cded67af8a

// A process's folder and open files are links in /proc, which can lead anywhere.
limits src/main.stet
  may read anything
  only src/main, src/procfs may use files
  only src/procfs may use system.any_path, system.Path.any_links
  nobody may use network, programs, ProcessControl
