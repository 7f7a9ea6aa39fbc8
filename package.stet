stet 55 sha384:26ddffcae810c9e652173bd82c143449b901fbec22662ef3d37be99e9c436ea6b13803723d2f2c6d0cbd96cded67af8a

limits src/main.stet
  may read $--airfield, $--socket, ./scare.sock, $PWD/scare.sock, /etc/localtime, /usr/share/zoneinfo
  may connect to $--socket, ./scare.sock
  may listen on $--socket, ./scare.sock
  may edit $--state, data, $SCARE_WATCHDOG_LOCK
  may run $--player *, /proc/self/exe *, $SCARE_WATCHDOG_PLAYER *
