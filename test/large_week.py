#!/usr/bin/env python3
# Runs the built program over real sockets, on a week far larger than a real one, and on a dish
# with 2^200 routes to its one ingredient.
import collections
import http.server
import json
import os
import random
import subprocess
import threading
import time

documents = {}
asked = collections.Counter()


def portion(amount, unit, **item):
    return {"amount": amount, "unit": unit, "of": item}


def add_recipe(name, amount, unit, lines):
    makes = {"amount": amount, "unit": unit}
    documents[f"/recipes/{name}"] = {"id": name, "name": name, "makes": makes, "lines": lines}


def add_sheet(name, allergen):
    nutrients = ["energy_kcal", "fat", "saturates", "carbohydrate", "sugars", "protein", "salt"]
    sheet = {
        "id": name, "ingredient": name, "name": name, "supplier": "Acme",
        "valid_from": "2027-01-01", "grams_per_ml": 1.07, "allergens": [allergen],
        "per_100g": dict.fromkeys(nutrients, 12.3),
    }
    documents[f"/ingredients/{name}/sheets?on=2027-01-11"] = {"sheets": [sheet]}


def add_menu(week, names):
    dishes = [{"recipe": name, "servings": 2} for name in names]
    documents[f"/menus/{week}"] = {"week": week, "packing_date": "2027-01-11", "dishes": dishes}


class Documents(http.server.BaseHTTPRequestHandler):
    def do_GET(self):
        asked[self.path] += 1
        self.send_response(200)
        self.end_headers()
        self.wfile.write(json.dumps(documents[self.path]).encode())

    def log_message(self, *_):
        pass


class Server(http.server.HTTPServer):
    request_queue_size = 64


def labels_for(week):
    url = f"http://127.0.0.1:{server.server_port}"
    settings = {**os.environ, "RECIPES_URL": url, "SHEETS_URL": url}
    asked.clear()
    started = time.monotonic()
    output = subprocess.check_output([os.environ["PROGRAM"], week], env=settings, timeout=120)
    print(f"{week}: {len(asked)} documents in {time.monotonic() - started:.1f} s")
    assert set(asked.values()) == {1}, asked.most_common(1)
    return output.decode().splitlines()


def test_wide_week():
    pick = random.Random(1)
    foods = [f"food-{n}" for n in range(2000)]
    allergens = {food: {f"allergen-{n % 40}"} for n, food in enumerate(foods)}
    for food in foods:
        add_sheet(food, *allergens[food])

    # Each recipe has eight foods with a substitute each, and two recipes from the level below.
    below = []
    for level, unit in [("base", "ml"), ("sauce", "ml"), ("dish", "serving")]:
        names = [f"{level}-{n}" for n in range(200)]
        for name in names:
            used, inner = pick.sample(foods, 16), pick.sample(below, 2) if below else []
            lines = [portion(3, "tbsp", recipe=recipe) for recipe in inner]
            for usual, other in zip(used[:8], used[8:]):
                substitute = {**portion(0.3, "oz", ingredient=other), "approved": True}
                lines.append({**portion("4/3", "tsp", ingredient=usual), "substitutes": [substitute]})
            add_recipe(name, pick.randint(3, 999), unit, lines)
            allergens[name] = set().union(*(allergens[item] for item in used + inner))
        below = names

    add_menu("wide", below)
    printed = [line for line in labels_for("wide") if line.startswith("Allergens: ")]
    assert printed == ["Allergens: " + ", ".join(sorted(allergens[dish])) for dish in below]


def test_deep_dish():
    add_sheet("miso", "soy")
    add_recipe("level-200", 1, "serving", [portion(7, "g", ingredient="miso")])
    for level in range(200):
        half = portion("1/2", "serving", recipe=f"level-{level + 1}")
        add_recipe(f"side-{level}", 1, "serving", [half])
        add_recipe(f"level-{level}", 1, "serving", [half, portion(1, "serving", recipe=f"side-{level}")])

    add_menu("deep", ["level-0"])
    lines = labels_for("deep")
    assert "  miso  14.0 g" in lines and "Allergens: soy" in lines, lines[:15]
    assert sum(line.endswith("as above") for line in lines) == 200


server = Server(("127.0.0.1", int(os.environ["PORT"])), Documents)
threading.Thread(target=server.serve_forever, daemon=True).start()
test_wide_week()
test_deep_dish()
