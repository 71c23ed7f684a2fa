stet 55 sha384:26ddffcae810c9e652173bd82c143449b901fbec22662ef3d37be99e9c436ea6b13803723d2f2c6d0cbd96cded67af8a

// A sandboxed library isn't allowed to open another process's pagemap.
foreign src/kernel trusted

// All that this program may access, apart from the pagemaps that kernel.c reads and the sizes of
// mapped files that it asks for.
limits src/main.stet
  may read /proc
