// Loops as the camera's compiler writes them. In each, r0 is the row's address and r1 is its
// length.

// Adds up red minus green over RGB pixels.
pub const ripeness = """
  mov r2, 0
  mov r6, 0
  while r2 < r1
    mul r3, r2, 3
    add r3, r3, r0
    ldb r4, [r3]
    mul r3, r2, 3
    add r3, r3, r0
    ldb r5, [r3 + 1]
    subs r4, r4, r5
    add r6, r6, r4
    add r2, r2, 1
  end keep r6
  """

// Writes each RGBA pixel's alpha. Its pointer comes full circle after 16,384 pixels.
pub const opaque = """
  mov r2, 0
  while r2 < r1
    mul r3, r2, 4
    add r3, r3, r0
    stb [r3 + 3], 255
    add r2, r2, 1
  end
  """

// Finds the brightest of the pixels that are r5 bytes apart.
pub const brightest = """
  mov r2, 0
  while r2 < r1
    mul r3, r2, r5
    ldb r3, [r0 + r3]
    max r4, r4, r3
    add r2, r2, 1
  end keep r4
  """

// Writes the difference between each red value and the next to the row at r6.
pub const edges = """
  mov r2, 0
  while r2 < r1
    mul r3, r2, 3
    ldb r4, [r0 + r3]
    add r5, r2, 1
    mul r5, r5, 3
    ldb r5, [r0 + r5]
    sub r4, r4, r5
    stb [r6 + r3], r4
    add r2, r2, 1
  end
  """

// Counts red values, from right to left, in the table of words at r5.
pub const histogram = """
  while r1 > 0
    sub r1, r1, 1
    mul r3, r1, 3
    ldb r3, [r0 + r3]
    shl r3, r3, 1
    ldw r4, [r5 + r3]
    add r4, r4, 1
    stw [r5 + r3], r4
  end
  """

// Weights each pixel by its position, so the work itself needs the counter.
pub const centroid = """
  mov r2, 0
  while r2 < r1
    mul r3, r2, 3
    add r3, r3, r0
    ldb r3, [r3]
    mul r3, r3, r2
    add r4, r4, r3
    add r2, r2, 1
  end keep r4
  """

pub const all: List<Text> = [ripeness, opaque, brightest, edges, histogram, centroid]

// The rest are for `rows.from_lines`, and aren't among `all`.

// Adds up the green bytes of RGB pixels.
pub const green = "mov r2, 0 / while r2 < r1 / mul r3, r2, 3 / add r3, r3, r0 / ldb r3, [r3 + 1] / add r4, r4, r3 / add r2, r2, 1 / end keep r4"

// Writes one plane less another to the row at r6.
pub const planes = "mov r2, 0 / while r2 < r1 / ldb r3, [r0 + r2] / ldb r4, [r5 + r2] / subs r3, r3, r4 / stb [r6 + r2], r3 / add r2, r2, 1 / end"

// Adds up each pixel's Y less the V that it shares with its neighbor.
pub const yuyv = "mov r2, 0 / while r2 < r1 / shl r3, r2, 1 / ldb r4, [r0 + r3] / shr r3, r2, 1 / shl r3, r3, 2 / add r3, r3, r0 / ldb r5, [r3 + 3] / subs r4, r4, r5 / add r6, r6, r4 / add r2, r2, 1 / end keep r6"

// Its counter steps over an odd limit.
pub const every_other =
  "mov r2, 0 / while r2 < r1 / ldb r3, [r0 + r2] / add r4, r4, r3 / add r2, r2, 2 / end keep r4"
