MEMORY {
  FLASH (rx) : ORIGIN = 0x08000000, LENGTH = 64K
  RAM (rw)   : ORIGIN = 0x20000000, LENGTH = 16K
}

ENTRY(reset)

SECTIONS {
  .text : { *(.text*) } > FLASH
  .data : { *(.data*) } > RAM AT > FLASH
  INCLUDE overlay.ld
  .bss (NOLOAD) : { *(.bss*) } > RAM
  .stack (NOLOAD) : { . += 2K; } > RAM
  /DISCARD/ : { *(.eh_frame) *(.note*) }
}
