"""Reads README.md, so that the scripts run just what it shows."""
from pathlib import Path
from textwrap import dedent


def code_blocks():
    """Returns each indented block's text, without the indentation."""
    paragraphs = (Path(__file__).parents[2] / "README.md").read_text().split("\n\n")
    return [dedent(text) for text in paragraphs if text.startswith("    ")]
