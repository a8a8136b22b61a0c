"""The largest crew at work: 5,000 workers, each with ten blocks of a grid's row."""
from largest import COLUMNS, ROWS, WORKERS
from support.server import Client, run_together


def neighbors(n):
    row, column = divmod(n, COLUMNS)
    around = [(row - 1, column), (row + 1, column), (row, column - 1), (row, column + 1)]
    return ",".join(f"b{r * COLUMNS + c}" for r, c in around if 0 <= r < ROWS and 0 <= c < COLUMNS)


def blocks_of(worker):
    return [f"b{n}" for n in range(10 * worker, 10 * worker + 10)]


def set_up_grid():
    """Takes 60,000 commands, and returns the tokens of w0 to w4999."""
    white = [n for n in range(ROWS * COLUMNS) if sum(divmod(n, COLUMNS)) % 2 == 0]
    black = [n for n in range(ROWS * COLUMNS) if sum(divmod(n, COLUMNS)) % 2 == 1]
    run_together([f"BLOCK b{n} 3 1-60 -" for n in white])
    run_together([f"BLOCK b{n} 3 1-60 {neighbors(n)}" for n in black])
    sue = Client()
    tokens = [sue.run(f"HIRE w{n}") for n in range(WORKERS)]
    run_together([f"MOVE pool w{n} {','.join(blocks_of(n))}" for n in range(WORKERS)])
    return tokens
