#!/usr/bin/env python3
# Checks the built program against the model, on lessons with and without --long-run.
import sys

sys.dont_write_bytecode = True
import model
from checks import check_all

check_all([model.PARRONDO, *model.HANDMADE, *map(model.generated, range(80))])
check_all([model.PARRONDO, *model.HANDMADE, *map(model.rutted, range(40))], "--long-run")
check_all([model.generated(seed, may_compare=False) for seed in range(60)], "--long-run")
check_all(map(model.crowded, range(26)), "--long-run")
