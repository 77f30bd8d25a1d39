"""Writes the input files and runs the built program, $PROGRAM, for the scripts in this folder."""
import os
import subprocess


def write_rows(name, headings, rows):
    with open(name, "w") as file:
        print(headings, file=file)
        for row in rows:
            print(*row, sep=",", file=file)


def write_cells(rows):
    write_rows("cells.csv", "id,capacity_mah,resistance_mohm,batch,tray,slot,quarantined", rows)


def write_designs(rows):
    """The limits come before the quantity, since columns may be in any order."""
    headings = (
        "design,min_cell_mah,max_cell_mah,max_cell_mohm,quantity,series,parallel,"
        "cell_spread_mah,cell_spread_mohm,group_spread_mah"
    )
    write_rows("designs.csv", headings, rows)


def start_record():
    write_rows("packs.csv", "design,pack,group,cell", [])


def run(*options, seconds_allowed):
    command = [os.environ["PROGRAM"], "cells.csv", "designs.csv", *options]
    return subprocess.run(command, capture_output=True, text=True, timeout=seconds_allowed)
