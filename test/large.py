#!/usr/bin/env python3
# Runs the built program, $PROGRAM, on the largest inputs. The long logs come from a best-fit
# allocator that's written here, and shares nothing with the program.
import bisect
import os
import random
import subprocess

BASE, HEADER, ALIGNMENT, SPLIT = 0x80000000, 12, 4, 24


def game_log(heap_size, calls, merges, multiple=1, frees_newest=False, resize=None):
    rng = random.Random(1)
    holes = []  # (size, start), sorted
    size_at, start_before = {}, {}  # The same holes, by their starts and by their ends.
    live = []
    lines = [f"heap {BASE:#x} {heap_size}"]

    def add_hole(start, size):
        bisect.insort(holes, (size, start))
        size_at[start] = size
        start_before[start + size] = start

    def remove_hole(start):
        size = size_at.pop(start)
        del start_before[start + size]
        del holes[bisect.bisect_left(holes, (size, start))]
        return size

    def free(start, size):
        if merges and start + size in size_at:
            size += remove_hole(start + size)
        if merges and start in start_before:
            start = start_before[start]
            size += remove_hole(start)
        add_hole(start, size)

    def allocate(size):
        at = bisect.bisect_left(holes, (size, 0))
        if at == len(holes):
            return None

        start = holes[at][1]
        leftover = remove_hole(start) - size
        if leftover < SPLIT:
            return start, size + leftover
        add_hole(start, leftover)
        return start + leftover, size

    def reallocate(start, present, size):
        if resize != "move" and size <= present:
            if resize == "keep" or present - size < SPLIT:
                return start, present
            free(start + size, present - size)
            return start, size

        if resize == "grow" and size <= present + size_at.get(start + present, 0):
            leftover = present + remove_hole(start + present) - size
            if leftover < SPLIT:
                return start, size + leftover
            add_hole(start + size, leftover)
            return start, size

        moved = allocate(size)
        if moved:
            free(start, present)
        return moved

    def answer(block):
        return f"{block[0] + HEADER:#x}" if block else "refused"

    add_hole(BASE, heap_size)
    for _ in range(calls):
        is_resize = resize and live and rng.random() < 0.1
        if not is_resize and live and rng.random() < 0.45:
            at = -1 if frees_newest else rng.randrange(len(live))
            live[at], live[-1] = live[-1], live[at]
            lines.append(f"free {answer(live[-1])}")
            free(*live.pop())
            continue

        request = rng.randint(1, rng.choice([30, 200, 200, 5000]))
        request += -request % multiple
        size = -(-(HEADER + request) // ALIGNMENT) * ALIGNMENT
        if is_resize:
            at = rng.randrange(len(live))
            block = reallocate(*live[at], size)
            lines.append(f"realloc {answer(live[at])} {request} -> {answer(block)}")
            live[at] = block or live[at]
            continue

        block = allocate(size)
        lines.append(f"alloc {request} -> {answer(block)}")
        if block:
            live.append(block)

    return "\n".join(lines) + "\n"


def run(log, exit_code, *options):
    result = subprocess.run([os.environ["PROGRAM"], *options], input=log, capture_output=True, text=True)
    assert result.returncode == exit_code, result.stderr + result.stdout
    return result.stdout.splitlines()


for merge in ["both", "off"]:
    log = game_log(32 << 20, 1_000_000, merges=merge == "both")
    report = run(log, 0)
    assert report[0] == "1 of 2,325,050 candidates reproduces the 1,000,000 calls logged.", report
    assert report[3].split() == ["12", "4", "best", "24", "high", merge], report

report = run(log + "alloc 1 -> 1\n", 1)
assert report[1].startswith("The longest match is 1,000,000 calls, by 1 candidate."), report
assert report[2] == "stdin:1000002: alloc 1 -> 0x1", report

# A tenth of these calls are resizes.
for resize, merge in [("move", "both"), ("keep", "off"), ("trim", "off"), ("grow", "both")]:
    log = game_log(32 << 20, 1_000_000, merges=merge == "both", resize=resize)
    report = run(log, 0)
    assert report[0] == "1 of 9,300,200 candidates reproduces the 1,000,000 calls logged.", report
    assert report[3].split() == ["12", "4", "best", "24", "high", merge, resize], report

address = log[log.rindex("-> 0x"):].split()[1]
report = run(log[:log.rindex("-> 0x")] + f"-> {address}\nrealloc {address} 1 -> refused\n", 1)
assert report[2].endswith(f": realloc {address} 1 -> refused"), report
assert report[5].split()[-2:] == ["grow", address], report

# The same game as a trace prints it, with a null pointer in every other line.
trace = log.replace("refused", "0x00000000").replace("\nalloc", "\nrealloc 0").replace("\n", "\nfree 0x0\n")
assert run(trace, 0) == run(log, 0)
report = run(trace + "realloc 0 1 -> 0\n", 1)
assert report[1].startswith("The longest match is 1,000,000 calls, by 1 candidate."), report
assert report[2] == "stdin:2000003: alloc 1 -> refused", report


def write(name, text):
    with open(name, "w") as file:
        file.write(text)


# Ten files at once, which take turns on the cores. These games leave many survivors.
write("round.log", game_log(256 << 20, 1_000_000, merges=True, multiple=16))
report = run("", 0, *["round.log"] * 10)
assert report[0] == "7 of 2,325,050 candidates reproduce the 10,000,000 calls logged.", report

log = game_log(256 << 20, 1_000_000, merges=True, multiple=16, frees_newest=True)
write("stack.log", log)
report = run("", 0, *["stack.log"] * 10)
assert report[0] == "6,272 of 2,325,050 candidates reproduce the 10,000,000 calls logged.", report

write("wrong.log", log + "alloc 1 -> 1\n")
report = run("", 1, "round.log", *["stack.log"] * 3, "wrong.log", *["stack.log"] * 5)
assert report[1].startswith("The longest match is 5,000,000 calls, by 7 candidates."), report
assert report[2] == "wrong.log:1000002: alloc 1 -> 0x1", report

# A bad line is reported even when it's far into a file, and no candidate is left to replay it.
write("bad.log", log + "alloc 1 => 0\n")
result = subprocess.run([os.environ["PROGRAM"], "wrong.log", *["stack.log"] * 8, "bad.log"], capture_output=True, text=True)
assert (result.returncode, result.stdout) == (2, ""), result
assert result.stderr.startswith("guess-allocator: bad.log:1000002: expected"), result

# Every candidate within the widest limits survives, on the largest heap.
widest = "--max-header 1024 --max-alignment 4096 --max-split 65536".split()
report = run("heap 0 0xffffffff\n", 0, *widest)
assert report[0].startswith("9,403,268,000 of 9,403,268,000 candidates"), report
assert any(line.startswith("To tell them apart") for line in report), report

# The largest heap is filled by a resize, and the largest resize is refused.
log = f"heap 0 0xffffffff\nalloc 1 -> 0\nrealloc 0 0xffffffff -> 0\nrealloc 0 {2**62 - 1} -> refused\n"
report = run(log, 0, "--zero", "address", *widest)
assert report[0].startswith("2,293,760 of 37,613,072,000 candidates"), report
assert report[3].split() == ["0", "1", "any", "1-65536", "low", "any", "grow"], report
