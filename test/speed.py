#!/usr/bin/env python3
# Runs the built program, $PROGRAM, on long logs that could take it minutes. The limits are on
# processor time, so a busy machine doesn't matter, and they leave room for a slower one.
import os
import random
import resource
import subprocess


def write(name, lines):
    with open(name, "w") as file:
        file.writelines(line + "\n" for line in lines)
    return name


def run(*arguments, seconds, exit_code=0):
    result = subprocess.run(
        [os.environ["PROGRAM"], *arguments],
        capture_output=True,
        text=True,
        preexec_fn=lambda: resource.setrlimit(resource.RLIMIT_CPU, (seconds, seconds)),
    )
    assert result.returncode >= 0, f"{arguments} took over {seconds} s"
    assert result.returncode == exit_code, result
    return result.stdout


def renews_block_at_zero(buffer_size, kept_sizes, rounds):
    yield f"heap 0 0x1000000\nalloc {buffer_size} -> 0"
    at = buffer_size
    for size in kept_sizes:
        yield f"alloc {size} -> {at:#x}"
        at += size
    yield from [f"free 0\nalloc {buffer_size} -> 0"] * rounds


# The next two games are on a console with a header of 16, an alignment of 16, `first` and `both`.
def renews_buffer(rounds):
    rng = random.Random(1)
    yield "heap 0x80000000 0x1000000\nalloc 256 -> 0x80000010\nalloc 32 -> 0x80000120"
    for _ in range(rounds):
        yield f"free 0x80000010\nalloc {rng.randint(1, 256)} -> 0x80000010"


def varied(calls):
    rng, blocks = random.Random(1), []  # (start, end), sorted
    yield "heap 0x80000000 0x1000000"
    for _ in range(calls):
        if rng.randrange(40) < len(blocks):
            yield f"free {blocks.pop(rng.randrange(len(blocks)))[0] + 16:#x}"
            continue

        request, start = rng.randint(1, 300), 0x80000000
        size = 16 + request + -request % 16
        for other_start, other_end in blocks:
            if other_start - start >= size:
                break
            start = other_end
        blocks = sorted(blocks + [(start, start + size)])
        yield f"alloc {request} -> {start + 16:#x}"


# These two games never use what's left over, so the threshold stays hidden. Their sizes are
# multiples of the console's header, which is also its alignment.
def shrinks_and_grows(rng, rounds, header=8, size=256, grown=320):
    at = 0x80000000 + header
    yield "heap 0x80000000 0x10000000"
    for _ in range(rounds):
        yield f"alloc {size} -> {at:#x}\nrealloc {at:#x} {rng.randint(1, size)} -> {at:#x}"
        at += header + size
        if rng.random() < 0.3:
            yield f"realloc {at - header - size:#x} {grown} -> {at:#x}"
            at += header + grown


def reuses_scratch(rng, rounds, header=16, size=512):
    at = 0x80000000 + header
    yield "heap 0x80000000 0x10000000"
    for _ in range(rounds):
        yield f"alloc {size} -> {at:#x}\nalloc {size} -> {at + header + size:#x}\nfree {at:#x}"
        yield f"alloc {rng.randint(size // 2 + 1, size)} -> {at:#x}"
        at += 2 * (header + size)


def check_block_at_zero():
    log = write("zero.log", renews_block_at_zero(614400, [16] * 300 + [12] * 200_000, 400_000))
    report = run("--zero", "address", log, seconds=5)
    assert report.startswith("6,720 of"), report


def check_block_at_zero_of_any_size():
    rng = random.Random(1)
    for _ in range(6):
        kept_sizes = [rng.choice([16, 64, 256])] * 300 + [rng.randint(1, 24)] * rng.randint(1, 200_000)
        log = write("zero.log", renews_block_at_zero(256 << rng.randint(4, 15), kept_sizes, 200_000))
        run("--zero", "address", log, seconds=5)


# Alone, the long log takes minutes.
def check_short_log_helps_in_either_order():
    slow, short = write("slow.log", renews_buffer(499_999)), write("short.log", varied(300))
    report = run(short, slow, seconds=10)
    assert report.startswith("1 of"), report
    assert run(slow, short, seconds=10) == report


# The other logs are long, or say little.
def check_telling_log_helps_among_any_others():
    rng = random.Random(1)
    telling = [write("short.log", varied(300)), write("medium.log", varied(50_000))]
    slow = write("slow.log", renews_buffer(499_999))
    others = [slow, slow, write("half.log", renews_buffer(200_000)), write("tiny.log", varied(1))]
    for _ in range(8):
        logs = [rng.choice(telling)] + rng.choices(others, k=rng.randint(2, 12))
        report = run(*logs, seconds=30)
        assert report.startswith("1 of"), report
        assert run(*reversed(logs), seconds=30) == report
        assert run(*rng.sample(logs, len(logs)), seconds=30) == report


# That holds even if none survives in the end.
def check_long_first_log_helps_shorter_ones():
    logs = [write("long.log", varied(1_000_000)), *[write("half.log", renews_buffer(200_000))] * 12]
    assert run(*logs, seconds=30).startswith("1 of")
    short, wrong = write("short.log", varied(300)), write("wrong.log", ["heap 8 8", "alloc 1 -> 1"])
    assert "wrong.log:2:" in run(*logs, short, wrong, seconds=30, exit_code=1)


def check_hidden_threshold():
    report = run(write("game.log", shrinks_and_grows(random.Random(1), 435_000)), seconds=30)
    assert report.startswith("32,800 of 9,300,200 candidates reproduce the 1,001,072 calls"), report
    report = run(write("game.log", reuses_scratch(random.Random(1), 250_000)), seconds=30)
    assert report.startswith("19,200 of 2,325,050 candidates reproduce the 1,000,000 calls"), report


def check_hidden_threshold_with_other_sizes_and_consoles():
    rng = random.Random(1)
    for _ in range(3):
        header, size = rng.choice([4, 8, 16]), 64 * rng.randint(2, 5)
        grown = size + 16 * rng.randint(1, 4)
        run(write("game.log", shrinks_and_grows(rng, 300_000, header, size, grown)), seconds=30)
        run(write("game.log", reuses_scratch(rng, 200_000, header, size)), seconds=30)


def check_hidden_threshold_with_restarts():
    rng = random.Random(1)
    run(write("game.log", [line for _ in range(10) for line in reuses_scratch(rng, 25_000)]), seconds=30)


check_block_at_zero()
check_block_at_zero_of_any_size()
check_short_log_helps_in_either_order()
check_telling_log_helps_among_any_others()
check_long_first_log_helps_shorter_ones()
check_hidden_threshold()
check_hidden_threshold_with_other_sizes_and_consoles()
check_hidden_threshold_with_restarts()
