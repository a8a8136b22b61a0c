"""The maps that the scripts draw."""
from .server import Client, run_together

# The server's limits, which are 50,000 blocks and 5,000 workers.
ROWS, COLUMNS, WORKERS = 200, 250, 5_000

# The longest list of addresses that a block can have.
MOST_RUNS = ",".join(str(address) for address in range(1, 10_000, 2))


def draw_grid(name, work, rows=ROWS, columns=COLUMNS):
    """Adds a chessboard's white squares and then its black ones, so that order doesn't matter.

    `name` and `work` take a square's row and column, and `work` returns its travel cost and
    addresses.
    """

    def neighbors(row, column):
        around = [(row - 1, column), (row + 1, column), (row, column - 1), (row, column + 1)]
        return ",".join(name(r, c) for r, c in around if 0 <= r < rows and 0 <= c < columns)

    squares = [(row, column) for row in range(rows) for column in range(columns)]
    white = [square for square in squares if is_white(*square)]
    black = [square for square in squares if not is_white(*square)]
    run_together([f"BLOCK {name(r, c)} {work(r, c)} -" for r, c in white])
    run_together([f"BLOCK {name(r, c)} {work(r, c)} {neighbors(r, c)}" for r, c in black])


def is_white(row, column):
    return (row + column) % 2 == 0


def longest_name(row, column):
    return f"{row:03}-{column:03}".ljust(32, "x")


def draw_row(names, work):
    draw_grid(lambda _, at: names[at], lambda *_: work, rows=1, columns=len(names))


# These take more than the 64 MiB that a store lets one change write by default.
HEAVY_ROW = [f"b{n}" for n in range(4_000)]


def draw_heavy_row():
    draw_row(HEAVY_ROW, f"0 {MOST_RUNS}")


def blocks_of(worker):
    """The territory that `set_up_crew` gives the worker with this number."""
    return [f"b{n}" for n in range(10 * worker, 10 * worker + 10)]


def set_up_crew():
    """Takes 60,000 commands to give w0 to w4999 ten blocks each, and returns their tokens."""
    draw_grid(lambda row, column: f"b{row * COLUMNS + column}", lambda *_: "3 1-60")
    sue = Client()
    tokens = [sue.run(f"HIRE w{n}") for n in range(WORKERS)]
    run_together([f"MOVE pool w{n} {','.join(blocks_of(n))}" for n in range(WORKERS)])
    return tokens
