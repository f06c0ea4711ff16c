#!/usr/bin/env -S python3 -B
"""Tables with millions of conflicts are answered in time, take changes, and open again."""
from browser import expect, open_tab


def too_many(total, disputed):
    return f"More than 10,000 conflicts {total} + 0 = {total} Rows disagree on {disputed} of those covered."


with open_tab() as tab:
    headings = ["ADC: 0..8191", "Duty (first match wins)"]
    tab.open_csv("Thresholds", [headings] + [[f"<= {n}", n // 16] for n in range(8192)])
    tab.click("Rows must agree")
    expect(tab.summary(), too_many("8,192", "8,176"))
    tab.reload()
    expect(tab.summary(), too_many("8,192", "8,176"))
    tab.type("#cell-0-1", "off")
    with tab.step("Scroll to the last row"):
        tab.wait_for(
            "document.querySelector('#rows').scrollTo(0, 1e7),"
            "document.querySelector('#row-8191-number.in-conflict')"
        )
    tab.click("First match wins")
    expect(tab.summary(), "Complete, and every row is used 8,192 + 0 = 8,192")

with open_tab() as tab:
    headings = ["ADC: 0..8191", "Enabled: 0..1", "Duty"]
    tab.open_csv("Lookup", [headings] + [[n, "-", n // 16] for n in range(8192)])
    tab.click("Delete input ADC")
    expect(tab.summary(), too_many("2", "2"))
    tab.click("Undo")
    expect(tab.summary(), "Complete and consistent 16,384 + 0 = 16,384")
