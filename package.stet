stet 55 sha384:26ddffcae810c9e652173bd82c143449b901fbec22662ef3d37be99e9c436ea6b13803723d2f2c6d0cbd96cded67af8a

// All that this program may access. If its code needs more, stet check says what to add.
limits src/main.stet
  may read /proc, .
  // With `.` here, a link in the current folder would be refused as the folder for reports.
  may edit $--reports, blackbox-*.txt
  // `$1 *` would refuse a program that's in the folder for reports, such as ./robot.
  may run anything
  only src/report may use files except files.read
  only src/keeper may use exec.any_program
