// A stand-in for a firmware, whose 16K of RAM is full.
#define ALIGNED(bytes) __attribute__((aligned(bytes)))

unsigned char settings[256] = {1};
unsigned char self_test[1024] ALIGNED(4);
unsigned char samples[4096] ALIGNED(32);
unsigned char radio_rx[2048] ALIGNED(4);
unsigned char radio_tx[1024] ALIGNED(4);
unsigned char flash_page[4096] ALIGNED(256);
unsigned char event_log[1792];

// These are added once there's a plan.
#ifdef PLANNED
unsigned char spectrum[4096] ALIGNED(32);
extern unsigned char __overlay_RAM_start[], __overlay_RAM_end[];
#endif

void reset(void) {
#ifdef PLANNED
  for (unsigned char *byte = __overlay_RAM_start; byte < __overlay_RAM_end; byte++) *byte = 0;
#endif
  for (;;) {}
}
