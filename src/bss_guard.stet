// The lines of the script that guard .bss, and a symbol after it such as `_end = .;`, where a heap
// starts. They prevent two things:
//
// 1. The blocks may take all of .bss. ld would then drop it without moving the location counter
//    there, and `_end` would mark the end of whichever section came before. `keep_bss` keeps an
//    empty .bss in the link, or else fails the link.
// 2. A .bss that's told to start where .data ends can start together with a block, which ld allows.
//    `keep_bss_off` fails that link.
//
// The first tells that ld never made .bss by its ALIGNOF being 0. The second needs the address of
// .bss, but ADDR(.bss) would have ld make it even if nothing goes there, and so hide that sign.
part of script

// ld defines this symbol, which stands in for ADDR(.bss).
const bss_symbol = ".startof..bss"

// ld keeps an empty section if KEEP names one of its inputs, and GNU as gives each object a plain
// .bss, which -fdata-sections leaves empty. This names those, outside archives, without taking
// them: they're writable, so ONLY_IF_RO has ld use the second .overlay_keep, whose ALIGNOF is 0. If
// there are none, ld uses the first, and only a variable can keep .bss. The same goes if they're
// sent to another section, and ld then never makes .bss.
const keep_bss = """

  .overlay_keep : ONLY_IF_RO \{
    KEEP(:*(.bss))
    ASSERT(SIZEOF(.bss) != 0 || (ALIGNOF(.overlay_keep) == 0 && ALIGNOF(.bss) != 0),
      "overlay: .bss is empty, and ld may drop it and misplace a symbol after it, such as _end. Leave a variable in .bss.");
  }
  .overlay_keep : \{ }

  """

fn keep_bss_off(block: Block) -> Text {
  region = block.estimate.problem.region
  (start, end) = ("ABSOLUTE({start_symbol(region)})", "ABSOLUTE({end_symbol(region)})")
  (bss, size) = ("ABSOLUTE(\"{bss_symbol}\")", "SIZEOF(.bss)")
  is_above = "{bss} >= {end}"
  is_clear = "{size} == 0 || {bss} + {size} <= {start} || {is_above}"

  // If .bss is empty, it's the heap after it that would be on the block, even from the alignment
  // gap just before the block.
  is_heap_clear = "{size} != 0 || ALIGN({bss}, {block.estimate.alignment}) < {start} || {is_above}"

  on_block = "on {region.name}'s block. Let the linker pick its address"
  rules: List<(Text, Text)> = [
    (if_bss_is_made(region, is_clear), "is {on_block}"),
    (if_bss_is_made(region, is_heap_clear), "is empty, and what follows it would be {on_block}"),
  ]
  "\n" + assertions(".bss", rules)
}

// Without a .bss there's no `bss_symbol`, so this skips the rule, and `keep_bss` gives the reason.
// But ld only defines that symbol if it has met it in an early pass, when no section is made yet.
// So the rule isn't skipped while the block has no size.
fn if_bss_is_made(region: Region, rule: Str) -> Text {
  "SIZEOF({block_section(region)}) != 0 && ALIGNOF(.bss) == 0 ? 1 :\n  {rule}"
}
