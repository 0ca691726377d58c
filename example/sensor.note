region RAM 0x20000000 16K
modes boot measure update

buffer self_test   align 4    live boot
buffer samples     align 32   live measure
buffer radio_rx    align 4    live measure,update
buffer radio_tx    align 4    live measure,update
buffer flash_page  align 256  live update

new spectrum  size 4K  align 32  live measure
