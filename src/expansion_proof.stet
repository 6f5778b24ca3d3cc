// What the proof knows about an expansion in progress. It ties each site, which names its instance
// by an id, to the place that it stands for.
part of expansion

// `paths` has the place of each instance.
spec fn path_of(paths: [Place], instance: InstanceId?) -> [DefinitionId] {
  if instance is some(id) and id < paths.size { paths[id] } else { [] }
}

spec fn place_of(paths: [Place], site: Site) -> [DefinitionId] {
  path_of(paths, site.instance) + [site.definition]
}

spec fn is_made(instance: InstanceId?, count: Int) -> Bool {
  if instance is some(id) { id < count }
}

spec fn is_instance_sound(document: Document, paths: [Place], id: Int, instance: Instance) -> Bool {
  0 <= id < paths.size
    and is_made(instance.site.instance, id)
    and paths[id] == place_of(paths, instance.site)
    and full_name(document, paths[id]) == instance.name.bytes
    and part_made_by(document, instance.site.definition) == instance.part
    and document.definitions.get(instance.site.definition) is some(definition)
    and definition.form is :instance(_, arguments)
    and instance.arguments == arguments
}

// Whether all that had been begun or expanded is as it was.
spec fn Expander.extends(self, earlier: Expander) -> Bool {
  identical(@document, earlier.document)
    and earlier.paths.is_prefix_of(@paths)
    and earlier.places.is_prefix_of(@places)
    and every site, progress in earlier.progress { @progress.get(site) == progress }
}

// Whether nothing has changed but for new instances.
spec fn Expander.only_adds_instances(self, earlier: Expander) -> Bool {
  identical(@document, earlier.document)
    and earlier.paths.is_prefix_of(@paths)
    and @places == earlier.places
    and identical(@progress, earlier.progress)
}

proof fn sites_have_own_places(paths: [Place], a: Site, b: Site) {
  require are_distinct(paths), every path in paths { path.size >= 1 }
  require is_made(a.instance, paths.size), is_made(b.instance, paths.size)
  claim if place_of(paths, a) == place_of(paths, b) { a == b }
}
