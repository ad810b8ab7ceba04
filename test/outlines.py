"""Makes outlines for the scripts beside this, and reads back what the program has saved."""
import json


def outline(top, children, titles={}, folded=False):
    """Returns a file's text. `children[id]` lists the ids under that item."""
    def links(ids):
        return [{"id": id, "folded": folded} for id in ids]

    items = [
        {"id": id, "title": titles.get(id, f"Item {id}"), "children": links(ids)}
        for id, ids in enumerate(children)
    ]
    return json.dumps({"top": links(top), "items": items})


def one_list(tasks):
    return outline(range(tasks), [[]] * tasks)


def sharing_children(branches, tasks):
    """Each of the first items is a branch, and holds the one branch that has all of the tasks."""
    shared = range(branches + 1, branches + 1 + tasks)
    return [[branches]] * branches + [shared] + [[]] * tasks


def sharing(branches, tasks, titles={}, folded=False):
    return outline(range(branches), sharing_children(branches, tasks), titles, folded)


def write(text, path="plan.json"):
    with open(path, "w") as file:
        file.write(text)


def saved(path="plan.json"):
    """Returns the titles at the top level, and the titles that are ticked."""
    with open(path) as file:
        contents = json.load(file)

    titles = {item["id"]: item["title"] for item in contents["items"]}
    ticked = [item["title"] for item in contents["items"] if item.get("done")]
    return [titles[link["id"]] for link in contents["top"]], ticked
